// The ids of activities that are not to be sent, each with the time at which that became known.
pub type Dismissals = Map<Text, Moment>

pub fn forget_before(edit ids: Dismissals, cutoff: Moment) {
  claim every id: Text {
    ids.get(id) == if (old ids).get(id) is some(at) and cutoff <= at { at } else { none }
  }

  ids.retain((_, at) => at >= cutoff)
}

// One that lies in the future counts from now, or a clock that's set back would keep it for longer.
pub fn pull_back(edit ids: Dismissals, now: Moment) {
  claim every id: Text { ids.get(id) == (old ids).get(id).map(at => min(at, now)) }

  for _, edit at in ids { at = min(at, now) }
}
