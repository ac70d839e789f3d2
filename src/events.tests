import ./activity { Kind }
import ./helpers { hours, set_times }

fn complaint(line: Str) -> Text {
  _ = parse(line) catch e { return "{e}" }
  "accepted"
}

test "an activity is read, and members that aren't known are ignored" {
  kind = each(Kind.all)
  rest = `"id":"1","to":"ann","actor":"u7","name":"Bob","post":"p","emoji":"+1"}`
  expect parse("\{\"type\":\"{kind}\",{rest}")
    == :activity(Activity { id: "1", kind, to: "ann", actor: "u7", name: "Bob", post: "p" })
}

// People choose these, so they may be anything.
test "no name or title gets an activity refused" (name: Text?, title: Text?) {
  var line = `{"type":"comment","id":"1","to":"ann","actor":"u7","post":"p"`
  for (member, text) in [("name", name), ("title", title)] {
    line.add(",\"{member}\":{json.encode(text)}")
  }

  :activity(found) = parse(line + "}") else panic("a comment is an activity")
  for (given, kept) in [(name, found.name), (title, found.title)] {
    expect if kept is some(text) { given == text } else { (given else "").is_blank() }
  }
}

test "a title of spaces that aren't ASCII is blank too" {
  line = `{"type":"comment","id":"1","to":"ann","actor":"u7","post":"p","title":"\u00a0\u200b"}`
  expect parse(line) is :activity(found) and found.title is none
}

test "the other events are read" {
  expect parse(`{"type":"retraction","id":"1"}`) == :retraction(Retraction { id: "1" })
  expect parse(`{"type":"read","person":"ann","ids":["1","2"]}`)
    == :receipt(Receipt { person: "ann", ids: ["1", "2"] })
  expect parse(`{"type":"quiet_hours","person":"ann","from":"22:00","until":"07:00","zone":"UTC"}`)
    == :preference(Preference { person: "ann", hours: hours("22:00", "07:00") })
  expect parse(`{"type":"no_quiet_hours","person":"ann"}`)
    == :preference(Preference { person: "ann", hours: none })
  expect parse(`{"type":"caught_up"}`) == :caught_up
}

test "a bad event is refused, with the reason" {
  expect complaint(`{"type":"poke"}`).starts_with(`"type": must be comment, mention,`)
  expect complaint(`{"type":"retraction","id":" "}`) == `"id": can't be blank`
  expect complaint(`{"type":"read","person":"ann"}`) == `"ids": is needed`

  start = `{"type":"quiet_hours","person":"ann","from":"22:00",`
  expect complaint(start + `"until":"07:00","zone":"Mars"}`) == `"zone": isn't a known time zone`
  expect complaint(start + `"until":"22:00","zone":"UTC"}`)
    == "quiet hours can't end when they begin"
  expect complaint(start + `"until":"25:00","zone":"UTC"}`)
    == `"until": must be a time of day, such as 09:30`
}

fn pace_line(members: Str) -> Text { `{"type":"pace","person":"ann",` + members + "}" }

fn anns_choice(chosen: Pace?) -> Event { :pace(PaceChoice { person: "ann", pace: chosen }) }

test "a gap is written like the waits in the options" {
  (text, gap) = each(("0s", 0s), ("250ms", 250ms), ("1h30m", 90m), ("168h", 168h), ("7d", 168h))
  expect parse(pace_line("\"gap\":\"{text}\"")) == anns_choice(Pace { rhythm: :gap(gap) })
}

test "a pace may hold mentions, and may be removed" {
  expect parse(pace_line(`"gap":"1h","hold_mentions":true`))
    == anns_choice(Pace { rhythm: :gap(1h), holds_mentions: true })
  expect parse(`{"type":"no_pace","person":"ann"}`) == anns_choice(none)
}

test "a bad gap is refused" {
  gap = each("", "soon", "60", "-1s", "168h1ms", "169h")
  expect complaint(pace_line("\"gap\":\"{gap}\""))
    == `"gap": must be a length of time from 0s to 168h`
}

test "set times are read in any order, and are daily unless there are days" {
  expect parse(
    pace_line(`"at":["18:00","08:00:30","18:00"],"zone":"UTC","days":["fri","mon","fri"]`)
  ) == anns_choice(Pace { rhythm: :set_times(set_times(["08:00:30", "18:00"], [:mon, :fri])) })
  expect parse(pace_line(`"at":["08:00"],"zone":"UTC"`))
    == anns_choice(Pace { rhythm: :set_times(set_times(["08:00"])) })
}

test "a gap may come with a zone, and with members that are null" {
  rest = each(`"zone":"UTC"`, `"at":null,"zone":null,"days":null,"hold_mentions":null`)
  expect parse(pace_line(`"gap":"1h",` + rest)) == anns_choice(Pace { rhythm: :gap(1h) })
}

test "a bad pace is refused, with the reason" {
  for (members, reason) in [
    (`"gap":"1h","at":["08:00"],"zone":"UTC"`, `a pace has either "gap" or "at"`),
    (`"zone":"UTC"`, `a pace has either "gap" or "at"`),
    (`"at":["08:00"]`, `"at" needs "zone"`),
    (`"gap":"1h","days":["mon"]`, `"days" needs "at"`),
    (`"at":[],"zone":"UTC"`, `"at": can't be empty`),
    (`"at":["08:00"],"zone":"UTC","days":[]`, `"days": can't be empty`),
    (`"at":["08:00"],"zone":"UTC","days":["Mon"]`, `"days[0]": must be mon,`),
    (`"at":["24:00"],"zone":"UTC"`, `"at[0]": must be a time of day`),
    (`"at":"08:00","zone":"UTC"`, `"at": must be`),
    (`"at":["08:00"],"zone":"Mars"`, `"zone": isn't a known time zone`),
    (`"gap":"1h","zone":"Mars"`, `"zone": isn't a known time zone`),
    (`"gap":3600`, `"gap": must be`),
    (`"gap":"1h","hold_mentions":"yes"`, `"hold_mentions": must be`),
  ] {
    expect complaint(pace_line(members)).starts_with(reason)
  }

  expect complaint(`{"type":"pace","gap":"1h"}`) == `"person": is needed`
}
