import time { TimeOfDay }
import ./activity { Activity, ActivityId, PersonId }
import ./calendar { ZoneName }
import ./events { PaceChoice, Preference, Receipt, Retraction }
import ./mailroom { Change }
import ./pace { Pace }
import ./quiet { QuietHours }
import ./set_times { Day, SetTimes }

pub fn utc(text: Str) -> Moment { time.parse("{text}Z") else panic("not a time") }

// Most tests begin at this time, which is on a Wednesday.
pub const noon = utc("2027-01-06T12:00:00")

pub fn hours(from: Str, until: Str, zone: ZoneName = "UTC") -> QuietHours {
  QuietHours { from: time_of_day(from), until: time_of_day(until), zone }
}

pub fn set_times(times: [Text], days: [Day] = Day.all, zone: ZoneName = "UTC") -> SetTimes {
  SetTimes(times.map(text => time_of_day(text)), copy days, zone)
}

fn time_of_day(text: Str) -> TimeOfDay { TimeOfDay.parse(text) else panic("not a time of day") }

// A reaction whose actor has the same id as it does.
pub fn reaction(id: ActivityId, to: PersonId) -> Change {
  :received(:activity(Activity { id, kind: :reaction, to, actor: id, post: "Trip" }))
}

pub fn retraction(id: ActivityId) -> Change { :received(:retraction(Retraction { id })) }

pub fn receipt(id: ActivityId, person: PersonId) -> Change {
  :received(:receipt(Receipt { person, ids: [id] }))
}

pub fn setting(person: PersonId, chosen: QuietHours?) -> Change {
  :received(:preference(Preference { person, hours: chosen }))
}

pub fn choose_pace(person: PersonId, chosen: Pace?) -> Change {
  :received(:pace(PaceChoice { person, pace: chosen }))
}

pub const direction_marks =
  "\u{61c}\u{200e}\u{200f}\u{202a}\u{202b}\u{202c}\u{202d}\u{202e}\u{2066}\u{2067}\u{2068}\u{2069}"

// How a name or a title is shown.
fn plain_label(label: Str?, id: Str) -> Text {
  var text = copy (label else "")
  for mark in direction_marks.chars { text = text.replace("{mark}", "") }
  parts = text.replace("\t", "\n").replace("\r", "\n").split('\n').filter(part => part != "")
  text = parts.join(" ")
  if text.is_blank() { text = id }
  text.char_list().map(each => if each.is_unsafe_to_print() { "�" } else { "{each}" }).join("")
}

// A slow model of a digest's lines, which shares no code with the real one.
pub fn plain_lines(activities: [Activity], max_lines: Int? = none) -> List<Text> {
  var lines = List<Text>(), covered = List<List<Activity>>()
  for (kind, verb) in [
    ("mention", "mentioned you in"),
    ("comment", "commented on"),
    ("reaction", "reacted to"),
  ] {
    var left = activities.filter(each => each.kind.name == kind)
    while not left.is_empty() {
      first = copy left[0]
      var actors = List<Text>()
      for each in left {
        if each.post == first.post { actors.push_unique(each.actor) }
      }

      others = match actors.size {
        1 => ""
        2 => " and 1 other"
        else => " and {actors.size - 1} others"
      }

      (name, title) = (plain_label(first.name, first.actor), plain_label(first.title, first.post))
      lines.push("{name}{others} {verb} {title}")
      covered.push(left.filter(each => each.post == first.post))
      left.retain(each => each.post != first.post)
    }
  }

  limit = max_lines else return lines
  if lines.size <= limit { return lines }

  var people = List<Text>(), posts = List<Text>()
  while lines.size >= limit {
    lines.pop()
    for each in covered[lines.size] {
      people.push_unique(each.actor)
      posts.push_unique(each.post)
    }
  }

  from = if people.size == 1 { "1 person" } else { "{people.size} people" }
  on = if posts.size == 1 { "1 post" } else { "{posts.size} posts" }
  lines + ["And more from {from} on {on}"]
}
