// The time zones, and the span of time for which local time can be worked out.
import time
import tzdata
import zone { Zone }

// A restart tests each saved name, and finding it in `zones` is far quicker.
pub type ZoneName = Text
  where zones.has(it) or tzdata.tzif(it) is not none, "isn't a known time zone"

// These are parsed at build time, since each activity of someone with set times needs one.
const zones: Map<Text, Zone> =
  Map.of(tzdata.names(), name => (name, tzdata.load(name) else panic("it's in the database")))

pub const ms_per_day = 86_400_000

// From 1970 until near the end of the year 9999, where local time stops.
pub spec fn is_in_calendar(at: Moment) -> Bool { 0 <= at.ms() <= time.max_millis - 7 * ms_per_day }

pub fn find_zone(name: ZoneName) -> read Zone? { zones.get(name) }

pub fn load_zone(name: ZoneName) -> read Zone {
  find_zone(name) else panic("a ZoneName is in the database")
}
