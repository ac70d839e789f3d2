// How often a person hears.

// No delivery holds a digest back for longer than this.
pub const longest_gap = 168h

// The least time from one delivery to the next digest.
pub type Gap = Duration where 0s <= it <= longest_gap, "must be from 0s to 168h"

// A mention gets ahead of the gap, unless it's held.
pub data Pace { gap: Gap, holds_mentions: Bool = false }
