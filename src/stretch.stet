// A span of rows, which is how leads, courses, bands, columns and cells all give theirs.

// The rows after `start`, up to and including `last`. Its first change is rung from row `start`,
// so one stretch's `last` is the next one's `start`. A stretch that has row 0 starts at -1.
pub data Stretch { start: Int, last: Size }

pub spec fn has_row(stretch: Stretch, at: Int) -> Bool { stretch.start < at <= stretch.last }

pub fn Stretch.only(at: Size) -> Stretch { Stretch { start: at - 1, last: at } }

pub fn Stretch.first(self) -> Size { @start + 1 }
pub fn Stretch.size(self) -> Size { @last - @start }
pub fn Stretch.has(self, at: Size) -> Bool { @start < at <= @last }

// Pieces of `most_leads` leads, but for the last. `edges` are the rows between the stretch's leads.
pub fn Stretch.split(self, edges: [Size], most_leads: Size) -> List<Stretch> {
  claim result.size == (edges.size + 1).ceil_div(most_leads)
  claim every index, piece in result {
    piece.start == (edges.get(index * most_leads - 1) else @start)
      and piece.last == (edges.get((index + 1) * most_leads - 1) else @last)
  }

  claim if @start < @last
      and every i, edge in edges { (edges.get(i - 1) else @start) < edge < @last } {
    every piece in result { piece.start < piece.last }
  }

  claim every at in @start + 1..=@last {
    any piece in result { has_row(piece, at) }
  }

  cuts = edges.size / most_leads
  var pieces = List<Stretch>(), start = @start
  for cut in 0..cuts {
    invariant pieces.size == cut and start == (edges.get(cut * most_leads - 1) else @start)

    last = edges[(cut + 1) * most_leads - 1]
    pieces.push(Stretch { start, last })
    start = last
  }

  pieces.push(Stretch { start, last: @last })
  pieces
}
