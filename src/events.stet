// The worker's input, which has one JSON object on each line.
import error
import json { Json }
import time
import ./activity { Activity, ActivityId, Kind, Label, PersonId, PostId }
import ./calendar { ZoneName }
import ./pace { Gap, Pace, Rhythm }
import ./quiet { QuietHours }
import ./set_times { Day, Days, SetTimes, Times }

pub type Event =
  | activity(Activity)
  | retraction(Retraction)
  | receipt(Receipt)
  | preference(Preference)
  | caught_up  // Every event up to the present has been fed.
  | pace(PaceChoice)

pub data Retraction { id: ActivityId }
pub data Receipt { person: PersonId, ids: List<ActivityId> }
pub data Preference { person: PersonId, hours: QuietHours? }
pub data PaceChoice { person: PersonId, pace: Pace? }

type EventType =
  | comment
  | mention
  | reaction
  | retraction
  | read
  | quiet_hours
  | no_quiet_hours
  | pace
  | no_pace
  | caught_up

data Header { event_type: EventType }
data Subject { person: PersonId }

// An activity as it's written, whose name or title may be blank.
data RawActivity {
  id: ActivityId,
  kind: Kind,
  to: PersonId,
  actor: PersonId,
  post: PostId,
  name: Text?,
  title: Text?,
}

data RawPace { gap: Text?, at: Times?, days: Days?, zone: ZoneName?, hold_mentions: Bool? }

Header is Json { event_type as "type" }
Subject is Json
RawActivity is Json { kind as "type" }
RawPace is Json
Retraction is Json
Receipt is Json

pub fn parse(line: [u8]) -> Event {
  match json.decode<Header>(line).event_type {
    :comment | :mention | :reaction => :activity(parse_activity(line))
    :retraction => :retraction(json.decode<Retraction>(line))
    :read => :receipt(json.decode<Receipt>(line))
    :quiet_hours => preference(line, json.decode<QuietHours>(line))
    :no_quiet_hours => preference(line, none)
    :pace => pace_choice(line, parse_pace(line))
    :no_pace => pace_choice(line, none)
    :caught_up => :caught_up
  }
}

fn parse_activity(line: [u8]) -> Activity {
  RawActivity { id, kind, to, actor, post, name, title } = take json.decode<RawActivity>(line)
  Activity { id, kind, to, actor, post, name: label(name), title: label(title) }
}

fn label(take text: Text?) -> Label? { Label.of(try text) }

fn preference(line: [u8], take hours: QuietHours?) -> Event {
  :preference(Preference { person: json.decode<Subject>(line).person, hours })
}

fn parse_pace(line: [u8]) -> Pace {
  raw = json.decode<RawPace>(line)
  Pace { rhythm: raw.rhythm(), holds_mentions: raw.hold_mentions else false }
}

fn RawPace.rhythm(self) -> Rhythm {
  match (@gap, @at) {
    (some(text), none) => {
      if @days is not none { fail error.other(`"days" needs "at"`) }
      :gap(parse_gap(text) else fail error.other(`"gap": must be a length of time from 0s to 168h`))
    }
    (none, some(times)) => {
      zone = @zone else fail error.other(`"at" needs "zone"`)
      :set_times(SetTimes(times, @days else Day.all, zone))
    }
    else => fail error.other(`a pace has either "gap" or "at"`)
  }
}

fn parse_gap(text: Str) -> Gap? { Gap.of(try time.parse_duration(text)) }

fn pace_choice(line: [u8], take chosen: Pace?) -> Event {
  :pace(PaceChoice { person: json.decode<Subject>(line).person, pace: chosen })
}
