// What the drawn tests know of the activity that they've fed, and what they expect of it.
import ../main { Post }
import ./lines { did, reads, retracts }

// Each activity has its own post, so it has its own line in a digest.
pub data Story {
  people: List<Text>,
  activities: Int = 0,
  // How often each activity had been told of when it was first read or retracted.
  dismissed: Map<Int, Int> = Map(),
}

// Returns the line that brings the next activity.
pub fn Story.act(edit self, to: Str) -> Text {
  id = id_of(@activities)
  @activities += 1
  did(id, to: to, post: id)
}

// Returns the lines with which everyone reads an activity, or it's retracted.
pub fn Story.dismiss(edit self, number: Int, is_read: Bool) -> Text {
  _ = @dismissed.get_or_insert(number, times_told(number))
  id = id_of(number)
  if is_read { @people.map(person => reads(person, id)).join("") } else { retracts(id) }
}

// Nothing was told of after it was dismissed, and all else was told of once.
pub fn Story.expect_all_told(self) {
  for number in 0..@activities { expect times_told(number) == (@dismissed.get(number) else 1) }
}

fn id_of(number: Int) -> Text { "<{number}>" }

fn times_told(number: Int) -> Int {
  id = id_of(number)
  Post.all().sum(entry => entry.count("{id} reacted to {id}"))
}
