// Folds activity into the lines that a person reads.
import json { Json }
import printf
import ./activity { Activity, ActivityId, Kind, PersonId, PostId }

// What a sender is given. `ids` names every activity that the lines cover.
pub data Digest { to: PersonId, lines: List<Text>, ids: List<ActivityId> }
pub Digest is Json

// A digest has one line for each topic.
data Topic { kind: Kind, post: PostId }

// Everyone who acted on a topic, and the earliest of their activities.
data Crowd { first: Activity, people: Set<Text> }

fn topic_of(activity: Activity) -> Topic { Topic { kind: activity.kind, post: activity.post } }

// `activities` are in the order that they arrived.
pub fn compose(to: PersonId, activities: [Activity]) -> Digest {
  claim result.to == to and result.ids == activities.map(activity => activity.id)
  claim result.lines.is_empty() == activities.is_empty()

  crowds = gather(activities).values().sorted_by(crowd => Int(crowd.first.kind))
  Digest { to, lines: crowds.map(describe), ids: activities.map(activity => activity.id) }
}

fn gather(activities: [Activity]) -> Map<Topic, Crowd> {
  claim result.is_empty() == activities.is_empty()

  // Everyone who acted is counted, and nobody else is. A set holds each of them once.
  claim every activity in activities {
    result.get(topic_of(activity)) is some(crowd) and crowd.people.has(activity.actor)
  }

  claim every topic, crowd in result {
    every person in crowd.people {
      any activity in activities { topic_of(activity) == topic and activity.actor == person }
    }
  }

  var crowds = Map<Topic, Crowd>()
  for activity in activities {
    edit crowd = crowds.get_or_insert(topic_of(activity), Crowd { first: activity, people: Set() })
    crowd.people.add(activity.actor)
  }

  crowds
}

fn describe(crowd: Crowd) -> Text {
  first = crowd.first
  others = crowd.people.size - 1
  and_others = if others == 0 { "" } else { " and {others.with_noun("other", "others")}" }
  line = "{first.name else first.actor}{and_others} {first.kind.verb} {first.title else first.post}"

  // People choose names and titles, and a line break in one could forge another line.
  printf.replace_control_chars(line)
}
