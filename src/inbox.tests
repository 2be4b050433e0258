// What the fake relay has been given since a checkpoint. An email that had to be tried again has
// arrived after `wait(15m)`.
import server/scenarios { Checkpoint, OutgoingCall }

pub fn mail_to(since: Checkpoint, name: Str) -> List<OutgoingCall> {
  since.outgoing_calls("MAIL {name}@example.com")
}

pub fn subjects_to(since: Checkpoint, name: Str) -> List<Text> {
  mail_to(since, name).map(it => it.header("subject"))
}

// Who each email was to, in alphabetical order, so someone who got two is listed twice.
pub fn recipients(since: Checkpoint) -> List<Text> {
  since.outgoing_calls("MAIL").map(it => it.header("to").replace("@example.com", "")).sorted()
}
