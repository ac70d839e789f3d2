import time { TimeOfDay }
import ./activity { Activity, ActivityId, PersonId }
import ./events { PaceChoice, Preference, Receipt, Retraction }
import ./mailroom { Change }
import ./pace { Pace }
import ./quiet { QuietHours, ZoneName }
import ./set_times { Day, SetTimes }

pub fn utc(text: Str) -> Moment { time.parse("{text}Z") else panic("not a time") }

pub fn hours(from: Str, until: Str, zone: ZoneName = "UTC") -> QuietHours {
  QuietHours { from: time_of_day(from), until: time_of_day(until), zone }
}

pub fn set_times(times: [Text], days: [Day] = Day.all, zone: ZoneName = "UTC") -> SetTimes {
  SetTimes(times.map(text => time_of_day(text)), copy days, zone)
}

fn time_of_day(text: Str) -> TimeOfDay { TimeOfDay.parse(text) else panic("not a time of day") }

// A reaction whose actor has the same id as it does.
pub fn reaction(id: ActivityId, to: PersonId) -> Change {
  :received(:activity(Activity { id, kind: :reaction, to, actor: id, post: "Trip" }))
}

pub fn retraction(id: ActivityId) -> Change { :received(:retraction(Retraction { id })) }

pub fn receipt(id: ActivityId, person: PersonId) -> Change {
  :received(:receipt(Receipt { person, ids: [id] }))
}

pub fn setting(person: PersonId, chosen: QuietHours?) -> Change {
  :received(:preference(Preference { person, hours: chosen }))
}

pub fn choose_pace(person: PersonId, chosen: Pace?) -> Change {
  :received(:pace(PaceChoice { person, pace: chosen }))
}

// A slow model of a digest's lines, which shares no code with the real one.
pub fn plain_lines(activities: [Activity], max_lines: Int? = none) -> List<Text> {
  var lines = List<Text>(), covered = List<List<Activity>>()
  for (kind, verb) in [
    ("mention", "mentioned you in"),
    ("comment", "commented on"),
    ("reaction", "reacted to"),
  ] {
    var left = activities.filter(each => each.kind.name == kind)
    while not left.is_empty() {
      first = copy left[0]
      var actors = List<Text>()
      for each in left {
        if each.post == first.post { actors.push_unique(each.actor) }
      }

      others = match actors.size {
        1 => ""
        2 => " and 1 other"
        else => " and {actors.size - 1} others"
      }

      lines.push("{first.name else first.actor}{others} {verb} {first.title else first.post}")
      covered.push(left.filter(each => each.post == first.post))
      left.retain(each => each.post != first.post)
    }
  }

  limit = max_lines else return lines
  if lines.size <= limit { return lines }

  var people = List<Text>(), posts = List<Text>()
  while lines.size >= limit {
    lines.pop()
    for each in covered[lines.size] {
      people.push_unique(each.actor)
      posts.push_unique(each.post)
    }
  }

  from = if people.size == 1 { "1 person" } else { "{people.size} people" }
  on = if posts.size == 1 { "1 post" } else { "{posts.size} posts" }
  lines + ["And more from {from} on {on}"]
}
