// Rows, and the changes that lead from one row to the next. Bells and places count from 0 here, so
// the treble is bell 0.

// How ringers write bells and places. X is left out, since it means that every pair swaps.
pub const symbols = "1234567890ETABCDFGHJKLMNPQRSUVWYZ"

pub type Bell = Int where 0 <= it < 33
pub type Stage = Int where 2 <= it <= 33  // How many bells are rung.

pub fn symbol(bell: Bell) -> Char { Char(symbols[bell]) }

// The bell or the place that a symbol stands for, if there is one at this stage.
pub fn named(char: Char, stage: Stage) -> Bell? {
  claim if result is some(bell) { bell < stage and symbol(bell) == char }

  for bell in 0..stage {
    if symbol(bell) == char { return bell }
  }

  none
}

// The order in which the bells sound. Rule 1: each of them sounds once.
pub type Row { pub readonly bells: List<Bell> }
  claim 2 <= @bells.size <= 33
  claim every bell in 0..@bells.size { @bells.count_of(bell) == 1 }
  claim every bell in @bells { bell < @bells.size }

Row is Shown {
  fn text(self) -> Text {
    var text = ""
    for bell in @bells { text.push_char(symbol(bell)) }
    text
  }
}

// The starting order, from the highest bell to the lowest.
pub fn rounds(stage: Stage) -> Row {
  claim result.bells.size == stage and result.is_rounds()

  var bells = List<Bell>()
  for bell in 0..stage {
    invariant bells.size == bell and every place in 0..bell { bells[place] == place }

    bells.push(bell)
  }

  Row { bells }
}

pub fn Row.is_rounds(self) -> Bool {
  every place, bell in @bells { bell == place }
}

pub fn Row.place_of(self, bell: Bell) -> Bell {
  require bell < @bells.size
  claim result < @bells.size and @bells[result] == bell

  @bells.find(bell) else panic("every row has every bell")
}

// Some swaps of neighbors. Each is the place of a pair's first bell, and no bell is in two pairs.
pub data Change { swaps: List<Bell> }
  where every i in 1..swaps.size { swaps[i - 1] + 2 <= swaps[i] }

pub fn Change.fits(self, stage: Int) -> Bool { @swaps.all(place => place + 1 < stage) }

// The place that the bell in `place` moves to.
pub fn Change.moves(self, place: Bell) -> Bell {
  claim result == source(@swaps, place)

  for first in @swaps {
    if first == place { return place + 1 }
    if first + 1 == place { return first }
  }

  place
}

// Rule 2: no bell moves more than one place.
pub spec fn is_step(from: Row, to: Row) -> Bool {
  from.bells.size == to.bells.size and every was, bell in from.bells {
    every now, other in to.bells {
      if other == bell { -1 <= now - was <= 1 }
    }
  }
}

// The place that the bell in `place` came from.
pub spec fn source(swaps: [Bell], place: Int) -> Int {
  if any first in swaps { first == place } { return place + 1 }
  if any first in swaps { first + 1 == place } { place - 1 } else { place }
}

pub fn Row.after(self, change: Change) -> Row {
  require change.fits(@bells.size)
  claim result.bells.size == @bells.size
  claim every place, bell in result.bells { bell == @bells[source(change.swaps, place)] }
  claim is_step(self, result)

  proof no_bell_twice(self)
  var bells = copy @bells
  for done, first in change.swaps {
    invariant every place, bell in bells { bell == @bells[source(change.swaps[..done], place)] }

    bells.swap(first, first + 1)
  }

  Row { bells }
}

proof fn no_bell_twice(row: Row) {
  claim every second in 0..row.bells.size {
    every first in 0..second { row.bells[first] != row.bells[second] }
  } by {
    if row.bells[first] == row.bells[second] { count_of_repeated(row.bells, first, second) }
  }
}
