// When to look at each person's inbox next.
import sorted { SortedMap }
import ./activity { PersonId }

// `by_time` is a map because SortedSet has no claims for a proof to use.
pub type Alarms { by_person: Map<PersonId, Moment>, by_time: SortedMap<(Moment, PersonId), ()> }
  claim @by_time.is_valid()
  // Each person has at most one alarm, and it's in both collections.
  claim every person, at in @by_person { @by_time.has((at, person)) }
  claim every entry in @by_time.entries() { @by_person.get(entry.key.1) == entry.key.0 }

pub fn Alarms.new() -> Alarms {
  claim every person: PersonId { result.time_for(person) is none }

  Alarms { by_person: Map(), by_time: SortedMap.new() }
}

pub fn Alarms.time_for(self, person: PersonId) -> Moment? { @by_person.get(person) }

pub fn Alarms.has_rung(self, person: PersonId, now: Moment) -> Bool {
  @time_for(person) is some(at) and at <= now
}

// Sets a person's alarm, unless they have an earlier one.
pub fn Alarms.ring_by(edit self, person: PersonId, at: Moment) {
  claim @time_for(person) == min(at, (old self).time_for(person) else at)
  claim every other: PersonId {
    other == person or @time_for(other) == (old self).time_for(other)
  }

  if @by_person.get(person) is some(current) and current <= at { return }
  @cancel(person)
  @by_person[person] = at
  _ = @by_time.put((at, person), ())
}

pub fn Alarms.cancel(edit self, person: PersonId) {
  claim @time_for(person) is none
  claim every other: PersonId {
    other == person or @time_for(other) == (old self).time_for(other)
  }

  if @by_person.swap_remove(person) is some(at) { _ = @by_time.remove((at, person)) }
}

pub fn Alarms.earliest(self) -> Moment? {
  claim every person: PersonId {
    if @time_for(person) is some(at) { result is some(first) and first <= at }
  }

  claim if result is some(first) {
    any person: PersonId { @time_for(person) == first }
  }

  (try @by_time.first()).key.0
}

// Whose alarm is the earliest.
pub fn Alarms.first_in_line(self) -> PersonId? {
  claim every person: PersonId {
    if @time_for(person) is some(at) { result is some(first) and @has_rung(first, at) }
  }

  (try @by_time.first()).key.1
}
