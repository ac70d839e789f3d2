// The lines that a feeder writes, and the one that a sender is given.
import json

// An activity's id is its actor's, unless it's given.
pub fn did(
  actor: Str,
  kind: Str = "reaction",
  to: Str = "ann",
  post: Str = "Trip",
  id: Str? = none,
  name: Str? = none,
  title: Str? = none,
) -> Text {
  var activity = event(kind).put("id", id else actor).put("to", to).put("actor", actor)
  if name is some(text) { activity = activity.put("name", text) }
  if title is some(text) { activity = activity.put("title", text) }
  activity.put("post", post).finish() + "\n"
}

// Short for the activity that the owner's examples use most. Its number is its id and its actor's.
pub fn on_photos(kind: Str, number: Int, name: Str, to: Str = "ann") -> Text {
  did("u{number}", kind, to, post: "p1", id: "{number}", name: name, title: "Trip photos")
}

pub fn retracts(id: Str) -> Text { event("retraction").put("id", id).finish() + "\n" }

pub fn reads(person: Str, id: Str) -> Text {
  event("read").put("person", person).put("ids", [id]).finish() + "\n"
}

pub fn quiet_for(person: Str, from: Str, until: Str, zone: Str = "UTC") -> Text {
  setting = event("quiet_hours").put("person", person).put("zone", zone)
  setting.put("from", from).put("until", until).finish() + "\n"
}

pub fn no_quiet_for(person: Str) -> Text {
  event("no_quiet_hours").put("person", person).finish() + "\n"
}

// The members are written as in JSON, so that they can be wrong.
pub fn pace_for(person: Str, members: Str) -> Text {
  `{"type":"pace","person":` + json.quote(person) + ",{members}}\n"
}

pub fn no_pace_for(person: Str) -> Text { event("no_pace").put("person", person).finish() + "\n" }

pub const caught_up = `{"type":"caught_up"}` + "\n"

// The worker takes 4 KB that come at once as a sign of a backlog, and waits for more. This line is
// that long, and retracts nothing that a test feeds, so it's the shortest way to begin a backlog.
// Feeding it twice a second is a flood.
pub const large_chunk = retracts("x".repeat(5000))

// This takes several reads, so what follows it is still unread after the first.
pub const long_backlog = retracts("x".repeat(200_000))

fn event(event_type: Str) -> json.Writer { json.object().put("type", event_type) }

// This spells out the members, since the worker's own encoding of a Digest would agree with itself.
pub fn digest_for(to: Str, lines: List<Text>, ids: List<Text>) -> Text {
  json.object().put("to", to).put("lines", lines).put("ids", ids).finish() + "\n"
}
