fn rung(text: Str, stage: Stage) -> Text {
  var current = row.rounds(stage), rows = List<Text>()
  for change in parse(text, stage) {
    current = current.after(change)
    rows.push("{current}")
  }

  rows.join(" ")
}

fn mistake_in(text: Str, stage: Stage) -> Text {
  _ = parse(text, stage) catch mistake { return mistake.message }
  ""
}

test "a lead of Plain Bob Minimus" {
  expect rung("x14x14x14x12", 4) == "2143 2413 4231 4321 3412 3142 1324 1342"
}

test "there are several ways to write the same changes" {
  expect parse(each("x14x14,12", "-14-14,12", "X.14.X.14, 12", "x1x4,2", "x 14 x 14 x 14 x 12"), 4)
    == parse("x14x14x14x12", 4)
  expect parse("3,1.5.1.5.1", 5) == parse("3.1.5.1.5.1.5.1.5.1", 5)
  expect rung("1T", 12) == "132547698E0T"
}

test "a mistake is refused with its reason" {
  expect mistake_in("x", 5) == "x swaps every pair, so it needs an even number of bells"
  expect mistake_in("x18", 6) == "8 isn't a place on 6 bells"
  expect mistake_in("1é", 6) == "é isn't a place on 6 bells"
  expect mistake_in("13", 6) == "13 leaves the bell in place 2 with none to swap with"
  expect mistake_in("1612", 6) == "the places in 1612 have to rise, so is a dot missing?"
  expect mistake_in("5.11", 5) == "the places in 11 have to rise, so is a dot missing?"
  expect mistake_in("17", 6) == "7 isn't a place on 6 bells"
  expect mistake_in(each("", ".", "x16,", ",12"), 6) == "expected some changes, such as x16 or 5.1"
}

test "any change that's written in full reads back" (stage: Stage, wants_swap: [Bool; 33]) {
  var swaps = List<Bell>(), places = "", place = 0
  while place < stage {
    if wants_swap[place] and place + 1 < stage {
      swaps.push(place)
      place += 2
    } else {
      places.push_char(row.symbol(place))
      place += 1
    }
  }

  expect parse(if places.is_empty() { "x" } else { places }, stage) == [Change { swaps }]
}

test "the named places stay, and only an end may stay too" (stage: Stage, is_named: [Bool; 33]) {
  var word = ""
  for place in 0..stage {
    if is_named[place] { word.push_char(row.symbol(place)) }
  }

  changes = parse(word, stage) catch _ { return }
  for place, bell in row.rounds(stage).after(changes[0]).bells {
    if is_named[place] { expect bell == place }
    if not is_named[place] and 0 < place < stage - 1 { expect bell != place }
  }
}

test "every block between commas is rung forward and then back" {
  expect parse("x14.12,34,16.56x", 6) == parse("x14.12.14x 34 16.56x56.16", 6)
}

// Every text that has up to this many changes, dots, commas and spaces.
fn every_text(size: Size) -> List<Text> {
  if size == 0 { return [""] }

  pieces: List<Text> = ["14", "x", "-", ".", ",", " ", "\t"]
  every_text(size - 1).flat_map(text => pieces.map(piece => text + piece)) + [""]
}

test "a dot between two changes reads as a space, and any other is refused" {
  for text in every_text(5) {
    tight = ",{text},".words().list().join("")
    is_spare = ["..", ".,", ",."].any(pair => tight.contains(pair))
    spaced = text.replace(".", " ")
    is_accepted = mistake_in(text, 4).is_empty()
    is_good = not is_spare and mistake_in(spaced, 4).is_empty()
    expect "{text}: {is_accepted}" == "{text}: {is_good}"
    if is_accepted { expect parse(text, 4) == parse(spaced, 4) }
  }
}
