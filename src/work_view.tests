import ./samples { spliced_minor, spliced_with_cambridge }
import ./screens { app_for, frame_after, page_down, screen_after, type_keys }

// The lines of the table that are on this screen, apart from blank ones. The scrollbar is part of
// the border.
fn lines_in(screen: Str) -> List<Text> {
  inside = screen.replace("┃", "│")
    .lines()
    .filter_map(line => line.split_text("│").get(1).map(entry => copy entry.trim()))
  inside.filter(line => not line.is_empty())
}

fn table_for(text: Str) -> List<Text> { lines_in(screen_after(text, "w").join("\n")) }

test "the table gives the changes of method, the verdict and each method that's rung" {
  expect table_for(spliced_minor + "leads: 5(P Lb)") == [
    "9 changes of method",
    "All the work",
    "L Little Bob: 40 changes",
    "P Plain Bob: 60 changes",
  ]
  expect table_for(spliced_minor + "leads: 5P")
    == ["0 changes of method", "All the work", "P Plain Bob: 60 changes"]
}

test "each bell that misses anything has a line under the method" {
  expect table_for(spliced_minor + "leads: 3(PLPb)").join("\n") == """
    6 changes of method
    Not all the work
    L Little Bob: 24 changes
    bell 2 misses 35
    bell 3 misses 35
    bell 4 misses 35
    bell 5 misses 2456
    bell 6 misses 2346
    P Plain Bob: 72 changes
    bell 2 misses 6
    bell 3 misses 6
    bell 4 misses 6
    bell 5 misses 234
    bell 6 misses 235
    """
}

test "a plain last lead that three dots cut short isn't whole" {
  lines = table_for(spliced_with_cambridge + "leads: Pb C Ls C ...")
  expect lines[..3] == ["3 changes of method", "Not all the work", "C Cambridge: 26 changes"]
  expect lines[4] == "bell 3 misses 2456"
}

test "a pattern has no letter, and a method needn't have a name" {
  expect table_for("bells: 6\npattern: x16x16x16,12")
    == ["0 changes of method", "All the work", "Pattern: 60 changes"]
  expect table_for("bells: 2\nmethod X: x\nmethod S: 12\nleads: 2X S")
    == ["1 change of method", "All the work", "S: 1 change", "X: 2 changes"]
}

test "the table takes the keys until it's closed" {
  text = spliced_minor + "leads: 5(P Lb)"
  expect screen_after(text, "w-s" + each("\x1b", "\r", "?", "w")) == screen_after(text, "")
}

test "on any screen, paging shows all of the table, and the verdict isn't covered" {
  var app = app_for("bells: 33\nmethod H A Very Long Name For Plain Hunt: Z.1\nleads: H")
  size = (each(20, 40, 80), each(9, 10, 24, 50))
  before = frame_after(edit app, "", size).text()

  // A page may start with lines that ended the one before.
  var session = ui.Session.new(size), seen = List<Text>()
  for page in 0..150 {
    screen = type_keys(edit session, edit app, if page == 0 { "w" } else { page_down }).text()
    expect screen.lines()[1] == before.lines()[1]

    lines = lines_in(screen)
    var overlap = lines.size
    while seen.last_items(overlap) != lines[..overlap] { overlap -= 1 }
    seen.extend(lines[overlap..])
  }

  var expected = "0 changes of method Not all the work H A Very Long Name For Plain Hunt: 2 changes"
  for bell in row.symbols.chars {
    expected.add("bell {bell} misses {row.symbols.replace("{bell}", "")}")
  }

  expect seen.join("").replace(" ", "") == expected.replace(" ", "")
}
