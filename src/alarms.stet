// When to look at each person's inbox next.
import sorted { SortedSet }
import ./activity { PersonId }

// Each person has at most one alarm, and it's in both collections.
pub type Alarms { by_person: Map<PersonId, Moment>, by_time: SortedSet<(Moment, PersonId)> }

pub fn Alarms.new() -> Alarms { Alarms { by_person: Map(), by_time: SortedSet.new() } }

// Sets a person's alarm, unless they have an earlier one.
pub fn Alarms.ring_by(edit self, person: PersonId, at: Moment) {
  if @by_person.get(person) is some(current) and current <= at { return }
  @cancel(person)
  @by_person[person] = at
  _ = @by_time.add((at, person))
}

pub fn Alarms.cancel(edit self, person: PersonId) {
  if @by_person.swap_remove(person) is some(at) { _ = @by_time.remove((at, person)) }
}

pub fn Alarms.earliest(self) -> Moment? { (try @by_time.first()).0 }

// Removes the earliest alarm if it's due, and returns whose it was.
pub fn Alarms.pop_due(edit self, now: Moment) -> PersonId? {
  if (try @earliest()) > now { return none }
  (_, person) = try @by_time.pop_first()
  @by_person.swap_remove(person)
  person
}
