import ./driver { Driver, down }
import ./samples { build, link }

test "a problem leads to its box, or to its entry" {
  var screen = Driver.new(link())
  screen.press("3")
  expect screen.shows("Lost is unreachable") and screen.shows("Idle doesn't answer done")
  screen.press("\r")
  expect screen.app.page is :drawing and screen.highlighted().trim() == "Lost"
  screen.press("3{down}{down}\r")
  expect screen.app.page is :entries and screen.shows("Closed on send")
}

test "a finished diagram has nothing to list" {
  var screen = Driver.new(build(["A"], ["A go"]))
  screen.press("3\r")
  expect screen.shows("no problems") and screen.shows("Every event is answered once")
  screen.press("4\r")
  expect screen.shows("The last edit changed 0 entries")
}

test "changes that don't fit in the panel are all on their own page" {
  var screen = Driver.new(link())
  screen.press("\td")
  expect screen.shows("9 entries changed") and screen.shows("… 6 more")
  screen.press("4")
  expect screen.frame.text().count(", was ") == 9
  screen.press("{down}\r")
  expect screen.shows("Idle has been deleted.")
}

test "a problem with many cases goes on to the next line" {
  var screen = Driver.new(
    build(["A"], ["A go [window open and data queued and not timer set and synchronized]"])
  )
  screen.press("3")
  expect screen.shows("A doesn't answer go [window open and") and screen.shows("[not window open]")
}

test "a key that makes no edit leaves the last edit's changes and their marks" {
  var screen = Driver.new(samples.tcp())
  screen.press("d4")
  listed = screen.frame.text()
  expect listed.contains("The last edit changed 20 entries")

  for (keys, panel) in [
    ("s", "╭ Opening ─"),
    ("r\r", "╭ Opening ─"),
    ("mt\r", "╭ 0 entries changed ─"),
    ("U", "╭ Opening ─"),
  ] {
    screen.press("1{keys}")
    expect screen.shows(panel)
    screen.press("4")
    expect screen.frame.text() == listed
    screen.press("2")
    expect screen.frame.text().lines().any(line => line.starts_with("LISTEN") and line.has('*'))
  }

  screen.press("u")
  expect screen.diagram() == samples.tcp()
  screen.press("1\t\tr\x15Listen\r4")
  expect screen.diagram().find("LISTEN") is none and screen.shows("The last edit changed 0 entries")
}
