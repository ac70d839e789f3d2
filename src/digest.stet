// Folds activity into the lines that a person reads.
import json { Json }
import printf
import ./activity { Activity, ActivityId, Kind, PersonId, PostId }

// What a sender is given. `ids` names every activity that the lines cover.
pub data Digest { to: PersonId, lines: List<Text>, ids: List<ActivityId> }
pub Digest is Json

pub type LineLimit = Int where 2 <= it <= 1000

// A digest has one line for each topic, if they fit.
data Topic { kind: Kind, post: PostId }

// Everyone who acted on a topic, and the earliest of their activities.
data Crowd { first: Activity, people: Set<Text> }

fn topic_of(activity: Activity) -> Topic { Topic { kind: activity.kind, post: activity.post } }

spec fn share_a_line(a: Activity, b: Activity) -> Bool { a.kind == b.kind and a.post == b.post }

// The earliest activity of each kind on each post.
spec fn openers(activities: [Activity]) -> [Activity] {
  last = activities.last() else return []
  earlier = activities[..activities.size - 1]
  is_known = any each in earlier { share_a_line(each, last) }
  if is_known { openers(earlier) } else { openers(earlier) + [last] }
}

// How many people did the same thing to the same post as `first`. Acting again adds nobody.
spec fn head_count(first: Activity, activities: [Activity]) -> Int {
  last = activities.last() else return 0
  earlier = activities[..activities.size - 1]
  is_known = any each in earlier { share_a_line(each, first) and each.actor == last.actor }
  head_count(first, earlier) + if share_a_line(last, first) and not is_known { 1 } else { 0 }
}

spec fn wording(first: Activity, people: Int) -> [u8] {
  opaque
  others: [u8] = if people == 1 {
    []
  } else if people == 2 {
    " and 1 other".bytes
  } else {
    " and ".bytes + decimal_with_commas(people - 1) + " others".bytes
  }

  (first.name else first.actor).bytes
    + others
    + " ".bytes
    + first.kind.verb.bytes
    + " ".bytes
    + (first.title else first.post).bytes
}

// Whether a line has these words, with any control characters replaced.
spec fn reads_as(line: Text, words: [u8]) -> Bool {
  opaque
  is_utf8(words) and words.size <= 1 << 48 and line == printf.replace_control_chars(words)
}

// Whether there's just one line for each kind of activity on each post, with the right count.
pub spec fn summarizes(lines: [Text], activities: [Activity]) -> Bool {
  opaque
  any firsts: List<Activity> {
    is_permutation(firsts, openers(activities))
      and lines.size == firsts.size
      and every at, first in firsts {
        reads_as(lines[at], wording(first, head_count(first, activities)))
      }
  }
}

// `activities` are in the order that they arrived.
pub fn compose(to: PersonId, activities: [Activity], max_lines: LineLimit? = none) -> Digest {
  claim result.to == to and result.ids == activities.map(activity => activity.id)
  claim result.lines.is_empty() == activities.is_empty()
  claim if max_lines is none { summarizes(result.lines, activities) }

  var crowds = gather(activities).values()
  spec gathered = crowds
  crowds.sort_by(crowd => Int(crowd.first.kind))
  lines = if max_lines is some(limit) and crowds.size > limit {
    crowds[..limit - 1].map(describe) + [sum_up(crowds[limit - 1..])]
  } else {
    crowds.map(describe)
  }

  spec firsts = crowds.map(crowd => crowd.first)
  prove gathered.map(crowd => crowd.first) == openers(activities)
  prove is_permutation(firsts, openers(activities))

  prove every crowd in crowds { crowd.people.size == head_count(crowd.first, activities) }

  Digest { to, lines, ids: activities.map(activity => activity.id) }
}

fn gather(activities: [Activity]) -> Map<Topic, Crowd> {
  claim result.is_empty() == activities.is_empty()

  // Everyone who acted is counted, and nobody else is. A set holds each of them once.
  claim every activity in activities {
    result.get(topic_of(activity)) is some(crowd) and crowd.people.has(activity.actor)
  }

  claim every topic, crowd in result {
    every person in crowd.people {
      any activity in activities { topic_of(activity) == topic and activity.actor == person }
    }
  }

  claim result.entry_list().map(entry => entry.value.first) == openers(activities)
  claim every topic, crowd in result {
    topic == topic_of(crowd.first) and crowd.people.size == head_count(crowd.first, activities)
  }

  var crowds = Map<Topic, Crowd>()
  for at, activity in activities {
    invariant every topic, crowd in crowds { topic == topic_of(crowd.first) }
    invariant every topic: Topic {
      crowds.has(topic) == any each in activities[..at] { topic_of(each) == topic }
    }

    invariant every each in activities[..at] {
      crowds.get(topic_of(each)) is some(crowd) and crowd.people.has(each.actor)
    }

    invariant every topic, crowd in crowds {
      every person in crowd.people {
        any each in activities[..at] { topic_of(each) == topic and each.actor == person }
      }
    }

    invariant crowds.entry_list().map(entry => entry.value.first) == openers(activities[..at])
    invariant every first: Activity {
      (crowds.get(topic_of(first))?.people.size else 0) == head_count(first, activities[..at])
    }

    edit crowd = crowds.get_or_insert(topic_of(activity), Crowd { first: activity, people: Set() })
    crowd.people.add(activity.actor)
  }

  crowds
}

fn describe(crowd: Crowd) -> Text {
  claim reads_as(result, wording(crowd.first, crowd.people.size))

  first = crowd.first
  others = crowd.people.size - 1
  and_others = if others == 0 { "" } else { " and {others.with_noun("other", "others")}" }
  line = "{first.name else first.actor}{and_others} {first.kind.verb} {first.title else first.post}"
  prove line.bytes == wording(first, crowd.people.size)

  // People choose names and titles, and a line break in one could forge another line.
  printf.replace_control_chars(line)
}

// The closing line, which stands for the crowds that get no line of their own.
fn sum_up(left_out: [Crowd]) -> Text {
  var people = Set<Text>(), posts = Set<Text>()
  for crowd in left_out {
    people.add_all(crowd.people)
    posts.add(crowd.first.post)
  }

  "And more from {people.size.with_noun("person", "people")} on {posts.size.with_noun("post")}"
}
