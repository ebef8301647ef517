// Which rows repeat, and whether the composition is sound. Ringers call this its truth.
import ./composition { Ringing }
import ./row { Bell, Row }

// `link` is the nearest row before `at` that's the same as it, or none if there's no such row.
pub spec fn links_back(rows: [Row], at: Int, link: Size?) -> Bool {
  0 <= at < rows.size and match link {
    some(to) => to < at and rows[to] == rows[at] and every k in to + 1..at { rows[k] != rows[at] }
    none => every k in 0..at { rows[k] != rows[at] }
  }
}

// `link` is the nearest row after `at` that's the same as it, or none if there's no such row.
pub spec fn links_forward(rows: [Row], at: Int, link: Size?) -> Bool {
  0 <= at < rows.size and match link {
    some(to) => at < to < rows.size
      and rows[to] == rows[at]
      and every k in at + 1..to { rows[k] != rows[at] }
    none => every k in at + 1..rows.size { rows[k] != rows[at] }
  }
}

// A row has been rung before, and it isn't the final return to the starting order.
pub spec fn is_repeat(rows: [Row], at: Int) -> Bool {
  0 <= at < rows.size
    and (any before in 0..at { rows[before] == rows[at] })
    and not (at == rows.size - 1 and rows[at] == rows[0])
}

pub type Truth {
  pub readonly rows: List<Row>,
  pub readonly earlier: List<Size?>,
  pub readonly later: List<Size?>,
  pub readonly repeats: List<Size>,  // The numbers of the repeated rows, in order.
}
  claim @rows.size > 0 and @earlier.size == @rows.size and @later.size == @rows.size
  // Rule 4: every repeat links to its earlier occurrence, which links forward to it.
  claim every at, link in @earlier { links_back(@rows, at, link) }
  claim every at, link in @earlier {
    if link is some(to) { to < at and @later[to] == at }
  }
  claim every at, link in @later {
    if link is some(to) { to < @rows.size and @earlier[to] == at }
  }
  claim every at, link in @later { links_forward(@rows, at, link) }
  claim every at in @repeats { is_repeat(@rows, at) }
  claim every at in 0..@rows.size {
    if is_repeat(@rows, at) { @repeats.has(at) }
  }
  claim every i in 1..@repeats.size { @repeats[i - 1] < @repeats[i] }

pub fn Truth.new(take ringing: Ringing) -> Truth {
  claim result.rows == (old ringing).rows

  earlier = link_back(ringing.rows)
  later = link_forward(ringing.rows, earlier)
  repeats = list_repeats(ringing.rows, earlier)
  Truth { rows: ringing.rows, earlier, later, repeats }
}

pub fn Truth.last(self) -> Size { @rows.size - 1 }

pub fn Truth.comes_round(self) -> Bool { @last() > 0 and @rows[@last()] == @rows[0] }

pub fn Truth.is_sound(self) -> Bool {
  // Rule 3: it returns to the starting order, and no other two rows are the same.
  spec end = @rows.size - 1
  claim result
    == (end > 0 and @rows[end] == @rows[0] and every second in 0..end {
      every first in 0..second { @rows[first] != @rows[second] }
    })

  @comes_round() and @repeats.is_empty()
}

fn link_back(rows: [Row]) -> List<Size?> {
  claim result.size == rows.size and every at, link in result { links_back(rows, at, link) }

  var links = List<Size?>(), latest = Map<List<Bell>, Size>()
  for at, each in rows {
    invariant links.size == at and every k, link in links { links_back(rows, k, link) }
    invariant every bells, k in latest { k < at and rows[k].bells == bells }
    invariant every k in 0..at { latest.get(rows[k].bells) is some(found) and found >= k }

    links.push(latest.get(each.bells))
    latest[each.bells] = at
  }

  links
}

fn link_forward(rows: [Row], earlier: [Size?]) -> List<Size?> {
  proved require earlier.size == rows.size
    and every at, link in earlier { links_back(rows, at, link) }
  claim result.size == rows.size
  claim every at, link in earlier {
    if link is some(to) { result[to] == at }
  }

  claim every at, link in result {
    if link is some(to) { to < rows.size and earlier[to] == at }
  }

  claim every at, link in result { links_forward(rows, at, link) }

  var later = List<Size?>.filled(rows.size, none)
  for at, link in earlier {
    if link is some(to) { later[to] = at }
  }

  later
}

fn list_repeats(rows: [Row], earlier: [Size?]) -> List<Size> {
  proved require earlier.size == rows.size
    and every at, link in earlier { links_back(rows, at, link) }
  claim every at in result { is_repeat(rows, at) }
  claim every at in 0..rows.size {
    if is_repeat(rows, at) { result.has(at) }
  }

  claim every i in 1..result.size { result[i - 1] < result[i] }

  var repeats = List<Size>()
  for at, link in earlier {
    is_return = at == rows.size - 1 and rows[at] == rows[0]
    if link is not none and not is_return { repeats.push(at) }
  }

  repeats
}
