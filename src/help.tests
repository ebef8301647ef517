import ./samples { minimus }
import ./screens { app_for, frame_after, page_down, screen_after, type_keys }

test "? explains the keys and the marks, and takes the keys until it's closed" {
  shown = screen_after(samples.middleton, "?").join("\n")
  expect shown.contains("zoom out or in") and shown.contains("have the same calls")
  expect shown.contains("change of method (P under a band)") and shown.contains("all the work")
  expect shown.contains(" l          reload the file")
  expect screen_after(samples.middleton, "?-cw?") == screen_after(samples.middleton, "")
}

test "all of the help can be read on a short screen, by paging" {
  var app = app_for(minimus), session = ui.Session.new((80, 24))
  entries = type_keys(edit session, edit app, "?")
    .text()
    .lines()
    .filter_map(line => line.split_text("│").get(1).map(entry => copy entry.trim()))
  expect entries.size == 18

  session.resize((80, each(9..=23)))
  var seen = type_keys(edit session, edit app, "").text()
  for _ in entries {
    seen.add(type_keys(edit session, edit app, page_down).text())
  }

  for entry in entries { expect seen.contains(entry) }
}

test "the help doesn't cover the verdict on a short screen" {
  expect screen_after(samples.flawed, "?", (80, 16))[1].starts_with(" ✗ Not sound: 80 rows repeat")
}

test "the help leaves the verdict's line as it is, at any height" {
  var app = app_for(minimus + "calls: 4p")
  size = (each(20, 40, 66, 80, 130), each(9..=26))
  before = frame_after(edit app, "", size).text()
  after = frame_after(edit app, "?", size).text()
  expect after.contains("Keys and") and after.lines()[1] == before.lines()[1]
}
