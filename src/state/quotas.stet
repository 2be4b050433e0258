// How much an account and a hall may save.
part of state

// Anyone can join, and tours and their history are kept for good, so an account has a quota.
pub const max_tours = 200
pub const max_history_lines = 10_000

// This keeps one hall's volunteers from using up the performer's quota.
pub const max_lines_by_hall = 50
