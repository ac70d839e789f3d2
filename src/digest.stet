// Folds activity into the lines that a person reads.
import json { Json }
import printf
import ./activity { Activity, ActivityId, Kind, Label, PersonId, PostId }

// What a sender is given. `ids` names every activity that the lines cover.
pub data Digest { to: PersonId, lines: List<Text>, ids: List<ActivityId> }
pub Digest is Json

pub type LineLimit = Int where 2 <= it <= 1000

// A digest has one line for each topic, if they fit.
data Topic { kind: Kind, post: PostId }

// Everyone who acted on a topic, and the earliest of their activities.
data Crowd { first: Activity, people: Set<Text> }

fn topic_of(activity: Activity) -> Topic { Topic { kind: activity.kind, post: activity.post } }

spec fn share_a_line(a: Activity, b: Activity) -> Bool { a.kind == b.kind and a.post == b.post }

// The earliest activity of each kind on each post.
spec fn openers(activities: [Activity]) -> [Activity] {
  last = activities.last() else return []
  earlier = activities[..activities.size - 1]
  is_known = any each in earlier { share_a_line(each, last) }
  if is_known { openers(earlier) } else { openers(earlier) + [last] }
}

// How many people did the same thing to the same post as `first`. Acting again adds nobody.
spec fn head_count(first: Activity, activities: [Activity]) -> Int {
  last = activities.last() else return 0
  earlier = activities[..activities.size - 1]
  is_known = any each in earlier { share_a_line(each, first) and each.actor == last.actor }
  head_count(first, earlier) + if share_a_line(last, first) and not is_known { 1 } else { 0 }
}

spec fn wording(first: Activity, people: Int) -> [u8] {
  opaque
  others: [u8] = if people == 1 {
    []
  } else if people == 2 {
    " and 1 other".bytes
  } else {
    " and ".bytes + decimal_with_commas(people - 1) + " others".bytes
  }

  shown(first.name, first.actor).bytes
    + others
    + " ".bytes
    + first.kind.verb.bytes
    + " ".bytes
    + shown(first.title, first.post).bytes
}

// Whether a line has these words, with any control characters replaced.
spec fn reads_as(line: Text, words: [u8]) -> Bool {
  opaque
  is_utf8(words) and words.size <= 1 << 48 and line == printf.replace_control_chars(words)
}

spec fn closing_wording(people: Int, posts: Int) -> [u8] {
  opaque
  "And more from ".bytes
    + decimal_with_commas(people)
    + (if people == 1 { " person on ".bytes } else { " people on ".bytes })
    + decimal_with_commas(posts)
    + (if posts == 1 { " post".bytes } else { " posts".bytes })
}

spec fn distinct_count(ids: [Text]) -> Int {
  last = ids.last() else return 0
  earlier = ids[..ids.size - 1]
  distinct_count(earlier) + if earlier.has(last) { 0 } else { 1 }
}

// The closing line counts just the activities that share a line with none of `kept`.
spec fn closing_line(kept: [Activity], activities: [Activity]) -> [u8] {
  opaque
  left_out = activities.filter(each => not kept.any(first => share_a_line(first, each)))
  closing_wording(
    distinct_count(left_out.map(each => each.actor)),
    distinct_count(left_out.map(each => each.post)),
  )
}

// Whether there's just one line for each kind of activity on each post, with the right count. If
// those are over the limit, the last line stands for all that have no room. Mentions come first.
pub spec fn summarizes(lines: [Text], activities: [Activity], max_lines: LineLimit?) -> Bool {
  opaque

  claim if result and max_lines is some(limit) { lines.size <= limit }

  any firsts: List<Activity> { lays_out(lines, firsts, activities, max_lines) }
}

spec fn lays_out(
  lines: [Text],
  firsts: [Activity],
  activities: [Activity],
  max_lines: LineLimit?,
) -> Bool {
  kept = if max_lines is some(limit) and firsts.size > limit { limit - 1 } else { firsts.size }
  is_permutation(firsts, openers(activities))
    and has_mentions_first(firsts)
    and lines.size == min(firsts.size, max_lines else firsts.size)
    and (kept == firsts.size or lines[kept].bytes == closing_line(firsts[..kept], activities))
    and every at in 0..kept {
      reads_as(lines[at], wording(firsts[at], head_count(firsts[at], activities)))
    }
}

spec fn has_mentions_first(firsts: [Activity]) -> Bool {
  opaque
  every at in 1..firsts.size {
    firsts[at - 1].kind is :mention or firsts[at].kind is not :mention
  }
}

// `activities` are in the order that they arrived.
pub fn compose(to: PersonId, activities: [Activity], max_lines: LineLimit? = none) -> Digest {
  claim result.to == to and result.ids == activities.map(activity => activity.id)
  claim result.lines.is_empty() == activities.is_empty()
  claim summarizes(result.lines, activities, max_lines)
  claim if max_lines is some(limit) { result.lines.size <= limit }

  // No line but the closing one depends on the limit.
  claim if max_lines is some(limit) and in_order(activities).size > limit {
    result.lines.size == limit
      and result.lines[..limit - 1] == in_order(activities)[..limit - 1].map(describe)
  } else {
    result.lines == in_order(activities).map(describe)
  }

  crowds = in_order(activities)
  lines = if max_lines is some(limit) and crowds.size > limit {
    kept = crowds[..limit - 1]
    kept.map(describe) + [sum_up(kept, activities)]
  } else {
    crowds.map(describe)
  }

  // These are the `firsts` that `summarizes` asks for.
  prove lays_out(lines, crowds.map(crowd => crowd.first), activities, max_lines)

  Digest { to, lines, ids: activities.map(activity => activity.id) }
}

// A limit leaves a digest that fits as it is, and all but the last line of one that doesn't.
pub proof fn limit_only_cuts(to: PersonId, activities: [Activity], limit: LineLimit) {
  spec (whole, short) = (compose(to, activities), compose(to, activities, limit))
  claim short.to == whole.to and short.ids == whole.ids
  claim if whole.lines.size <= limit {
    short.lines == whole.lines
  } else {
    short.lines.size == limit and short.lines[..limit - 1] == whole.lines[..limit - 1]
  }
}

fn in_order(activities: [Activity]) -> List<Crowd> {
  claim result.is_empty() == activities.is_empty()
  claim is_permutation(result.map(crowd => crowd.first), openers(activities))
  claim has_mentions_first(result.map(crowd => crowd.first))
  claim every crowd in result { crowd.people.size == head_count(crowd.first, activities) }

  var crowds = gather(activities).values()
  prove crowds.map(crowd => crowd.first) == openers(activities)
  crowds.sort_by(crowd => Int(crowd.first.kind))
  crowds
}

fn gather(activities: [Activity]) -> Map<Topic, Crowd> {
  claim result.is_empty() == activities.is_empty()

  // Everyone who acted is counted, and nobody else is. A set holds each of them once.
  claim every activity in activities {
    result.get(topic_of(activity)) is some(crowd) and crowd.people.has(activity.actor)
  }

  claim every topic, crowd in result {
    every person in crowd.people {
      any activity in activities { topic_of(activity) == topic and activity.actor == person }
    }
  }

  claim result.entry_list().map(entry => entry.value.first) == openers(activities)
  claim every topic, crowd in result {
    topic == topic_of(crowd.first) and crowd.people.size == head_count(crowd.first, activities)
  }

  var crowds = Map<Topic, Crowd>()
  for at, activity in activities {
    invariant every topic, crowd in crowds { topic == topic_of(crowd.first) }
    invariant every topic: Topic {
      crowds.has(topic) == any each in activities[..at] { topic_of(each) == topic }
    }

    invariant every each in activities[..at] {
      crowds.get(topic_of(each)) is some(crowd) and crowd.people.has(each.actor)
    }

    invariant every topic, crowd in crowds {
      every person in crowd.people {
        any each in activities[..at] { topic_of(each) == topic and each.actor == person }
      }
    }

    invariant crowds.entry_list().map(entry => entry.value.first) == openers(activities[..at])
    invariant every first: Activity {
      (crowds.get(topic_of(first))?.people.size else 0) == head_count(first, activities[..at])
    }

    edit crowd = crowds.get_or_insert(topic_of(activity), Crowd { first: activity, people: Set() })
    crowd.people.add(activity.actor)
  }

  crowds
}

fn describe(crowd: Crowd) -> Text {
  claim reads_as(result, wording(crowd.first, crowd.people.size))

  first = crowd.first
  others = crowd.people.size - 1
  and_others = if others == 0 { "" } else { " and {others.with_noun("other", "others")}" }
  (name, title) = (shown(first.name, first.actor), shown(first.title, first.post))
  line = "{name}{and_others} {first.kind.verb} {title}"
  prove line.bytes == wording(first, crowd.people.size)

  // People choose names and titles, and a control character in one could forge another line.
  printf.replace_control_chars(line)
}

// A name or a title as one line with no direction marks, or the id if that's blank.
fn shown(label: Label?, id: Str) -> Text {
  var text = "", has_break = false
  for each in (label else return id).chars {
    match each {
      '\u{61c}' | '\u{200e}' | '\u{200f}' | '\u{202a}'..='\u{202e}' | '\u{2066}'..='\u{2069}' => {}
      '\t' | '\r' | '\n' => has_break = true
      else => {
        if has_break and not text.is_empty() { text.push(' ') }
        has_break = false
        text.push_char(each)
      }
    }
  }

  if text.is_blank() { id } else { text }
}

// The closing line, which stands for the activities that are in none of the `kept` crowds.
fn sum_up(kept: [Crowd], activities: [Activity]) -> Text {
  claim result.bytes == closing_line(kept.map(crowd => crowd.first), activities)

  topics = Set.of(kept.map(crowd => topic_of(crowd.first)))
  left_out = activities.filter(activity => not topics.has(topic_of(activity)))
  spec firsts = kept.map(crowd => crowd.first)
  prove every each: Activity {
    topics.has(topic_of(each)) == firsts.any(first => share_a_line(first, each))
  }

  prove left_out == activities.filter(each => not firsts.any(first => share_a_line(first, each)))
  people = count_distinct(left_out.map(activity => activity.actor))
  posts = count_distinct(left_out.map(activity => activity.post))
  line = "And more from {people.with_noun("person", "people")} on {posts.with_noun("post")}"
  prove line.bytes == closing_wording(people, posts)
  line
}

fn count_distinct(ids: [Text]) -> Int {
  claim result == distinct_count(ids)

  var seen = Set<Text>()
  for at, id in ids {
    invariant every each: Text { seen.has(each) == ids[..at].has(each) }

    seen.add(id)
  }

  seen.size
}
