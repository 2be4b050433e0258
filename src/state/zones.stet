// A tour's time zone, which says when each of its days ends.
part of state

// A zone that isn't known counts as UTC.
pub fn Tour.zone(self) -> Zone { tzdata.load(@time_zone) else Zone.new_utc() }

pub fn Tour.today(self, now: Moment) -> Night { @zone().to_local(now).date.day_number() }

pub fn Tour.midnight_after(self, day: Night) -> Moment { @zone().start_of_day(date_of(day + 1)) }
