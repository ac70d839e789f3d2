import time { TimeOfDay }
import ./quiet { QuietHours, ZoneName }

pub fn utc(text: Str) -> Moment { time.parse("{text}Z") else panic("not a time") }

pub fn hours(from: Str, until: Str, zone: ZoneName = "UTC") -> QuietHours {
  QuietHours { from: time_of_day(from), until: time_of_day(until), zone }
}

fn time_of_day(text: Str) -> TimeOfDay { TimeOfDay.parse(text) else panic("not a time of day") }
