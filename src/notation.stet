// Place notation, in which ringers write a pattern by naming the places whose bells don't move.
import ./row { Bell, Change, Stage }

// What's wrong with something that the conductor wrote.
pub data Mistake { message: Text }

// Reads changes such as "x16x16x16,12". Commas separate blocks that are each rung forward and then
// backward, with the last change rung once as the turning point.
pub fn parse(text: Str, stage: Stage) -> List<Change> {
  if not text.has(',') { return parse_block(text, stage) }

  var changes = List<Change>()
  for part in text.split(',') {
    block = parse_block(part, stage)
    changes.extend(block)
    changes.extend(block[..block.size - 1].reversed())
  }

  changes
}

fn parse_block(text: Str, stage: Stage) -> List<Change> {
  // A cross needs no dot to separate it from its neighbors.
  spaced = text.replace(".", " ").replace("-", "x").replace("X", "x").replace("x", " x ")
  changes = spaced.words().map(word => parse_change(word, stage))
  if changes.is_empty() {
    fail Mistake { message: "expected some changes, such as x16 or 5.1" }
  }

  if text.split('.').any(part => part.is_blank()) {
    fail Mistake { message: "a dot needs a change on each side, so is one missing?" }
  }

  changes
}

// The first place and the last may be left out, as ringers do: on eight bells, 4 means 14.
fn parse_change(word: Str, stage: Stage) -> Change {
  // Rule 5: the places that are named stay, and no others do but the first or the last.
  claim if succeeds { result.fits(stage) }
  claim if succeeds {
    every place in 0..stage {
      stays = row.source(result.swaps, place) == place
      if word == "x" {
        not stays
      } else if word.char_list().has(row.symbol(place)) {
        stays
      } else {
        not stays or place == 0 or place == stage - 1
      }
    }
  }

  if word == "x" and stage % 2 == 1 {
    fail Mistake { message: "x swaps every pair, so it needs an even number of bells" }
  }

  places: List<Bell> = if word == "x" { [] } else { parse_places(word, stage) }
  var swaps = List<Bell>()
  var place: Int = if places.first() is some(first) { first % 2 } else { 0 }
  while place + 1 < stage {
    invariant 0 <= place <= stage and if places.is_empty() { place % 2 == 0 }
    invariant every first in swaps {
      first + 1 < place and not places.has(first) and not places.has(first + 1)
    }

    invariant every done in 0..place {
      row.source(swaps, done) != done or places.has(done) or (done == 0 and places.size > 0)
    }

    if places.has(place) {
      place += 1
    } else if places.has(place + 1) {
      fail Mistake { message: "{word} leaves the bell in place {place + 1} with none to swap with" }
    } else {
      swaps.push(place)
      place += 2
    }
  }

  Change { swaps }
}

fn parse_places(word: Str, stage: Stage) -> List<Bell> {
  claim if succeeds { result.map(place => row.symbol(place)) == word.char_list() }
  claim if succeeds {
    every place in result { place < stage }
  }

  var places = List<Bell>()
  for char in word.chars {
    place = row.named(char, stage)
      else fail Mistake { message: "{char} isn't a place on {stage} bells" }

    if places.last() is some(last) and last >= place {
      fail Mistake { message: "the places in {word} have to rise, so is a dot missing?" }
    }

    places.push(place)
  }

  places
}
