// How often a person hears.
import ./set_times { SetTimes }

// No delivery holds a digest back for longer than this.
pub const longest_gap = 168h

// The least time from one delivery to the next digest.
pub type Gap = Duration where 0s <= it <= longest_gap, "must be from 0s to 168h"

// A gap comes on top of the waits, and set times take their place.
pub type Rhythm = gap(Gap) | set_times(SetTimes)

// A mention gets ahead of the rhythm, unless it's held.
pub data Pace { rhythm: Rhythm, holds_mentions: Bool = false }
