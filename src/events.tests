import ./activity { Kind }
import ./helpers { hours }

fn complaint(line: Str) -> Text {
  _ = parse(line) catch e { return "{e}" }
  "accepted"
}

test "an activity is read, and members that aren't known are ignored" {
  kind = each(Kind.all)
  rest = `"id":"1","to":"ann","actor":"u7","name":"Bob","post":"p","emoji":"+1"}`
  expect parse("\{\"type\":\"{kind}\",{rest}")
    == :activity(Activity { id: "1", kind, to: "ann", actor: "u7", name: "Bob", post: "p" })
}

// People choose these, so they may be anything.
test "no name or title gets an activity refused" (name: Text?, title: Text?) {
  var line = `{"type":"comment","id":"1","to":"ann","actor":"u7","post":"p"`
  for (member, text) in [("name", name), ("title", title)] {
    line.add(",\"{member}\":{json.encode(text)}")
  }

  :activity(found) = parse(line + "}") else panic("a comment is an activity")
  for (given, kept) in [(name, found.name), (title, found.title)] {
    expect if kept is some(text) { given == text } else { (given else "").is_blank() }
  }
}

test "a title of spaces that aren't ASCII is blank too" {
  line = `{"type":"comment","id":"1","to":"ann","actor":"u7","post":"p","title":"\u00a0\u200b"}`
  expect parse(line) is :activity(found) and found.title is none
}

test "the other events are read" {
  expect parse(`{"type":"retraction","id":"1"}`) == :retraction(Retraction { id: "1" })
  expect parse(`{"type":"read","person":"ann","ids":["1","2"]}`)
    == :receipt(Receipt { person: "ann", ids: ["1", "2"] })
  expect parse(`{"type":"quiet_hours","person":"ann","from":"22:00","until":"07:00","zone":"UTC"}`)
    == :preference(Preference { person: "ann", hours: hours("22:00", "07:00") })
  expect parse(`{"type":"no_quiet_hours","person":"ann"}`)
    == :preference(Preference { person: "ann", hours: none })
  expect parse(`{"type":"caught_up"}`) == :caught_up
}

test "a bad event is refused, with the reason" {
  expect complaint(`{"type":"poke"}`).starts_with(`"type": must be comment, mention,`)
  expect complaint(`{"type":"retraction","id":" "}`) == `"id": can't be blank`
  expect complaint(`{"type":"read","person":"ann"}`) == `"ids": is needed`

  start = `{"type":"quiet_hours","person":"ann","from":"22:00",`
  expect complaint(start + `"until":"07:00","zone":"Mars"}`) == `"zone": isn't a known time zone`
  expect complaint(start + `"until":"22:00","zone":"UTC"}`)
    == "quiet hours can't end when they begin"
  expect complaint(start + `"until":"25:00","zone":"UTC"}`)
    == `"until": must be a time of day, such as 09:30`
}
