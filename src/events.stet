// The worker's input, which has one JSON object on each line.
import json { Json }
import ./activity { Activity, ActivityId, Kind, Label, PersonId, PostId }
import ./quiet { QuietHours }

pub type Event =
  | activity(Activity)
  | retraction(Retraction)
  | receipt(Receipt)
  | preference(Preference)
  | caught_up  // Every event up to the present has been fed.

pub data Retraction { id: ActivityId }
pub data Receipt { person: PersonId, ids: List<ActivityId> }
pub data Preference { person: PersonId, hours: QuietHours? }

type EventType =
  | comment
  | mention
  | reaction
  | retraction
  | read
  | quiet_hours
  | no_quiet_hours
  | caught_up

data Header { event_type: EventType }
data Subject { person: PersonId }

// An activity as it's written, whose name or title may be blank.
data RawActivity {
  id: ActivityId,
  kind: Kind,
  to: PersonId,
  actor: PersonId,
  post: PostId,
  name: Text?,
  title: Text?,
}

Header is Json { event_type as "type" }
Subject is Json
RawActivity is Json { kind as "type" }
Retraction is Json
Receipt is Json

pub fn parse(line: [u8]) -> Event {
  match json.decode<Header>(line).event_type {
    :comment | :mention | :reaction => :activity(parse_activity(line))
    :retraction => :retraction(json.decode<Retraction>(line))
    :read => :receipt(json.decode<Receipt>(line))
    :quiet_hours => preference(line, json.decode<QuietHours>(line))
    :no_quiet_hours => preference(line, none)
    :caught_up => :caught_up
  }
}

fn parse_activity(line: [u8]) -> Activity {
  RawActivity { id, kind, to, actor, post, name, title } = take json.decode<RawActivity>(line)
  Activity { id, kind, to, actor, post, name: label(name), title: label(title) }
}

fn label(take text: Text?) -> Label? { Label.of(try text) }

fn preference(line: [u8], take hours: QuietHours?) -> Event {
  :preference(Preference { person: json.decode<Subject>(line).person, hours })
}
