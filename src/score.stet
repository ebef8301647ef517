// All that's worked out about a composition when it's loaded, so that drawing is quick.
import ./composition { Composition }
import ./row { Stage }
import ./truth { Truth }

// A call, at the first row that it alters.
pub data CallMark { at: Size, letter: Char }

pub type Score {
  pub readonly title: Text,
  pub readonly stage: Stage,
  pub readonly lead_size: Size,
  pub readonly truth: Truth,
  pub readonly calls: List<CallMark>,
}

pub fn Score.new(written: Composition) -> Score {
  Score {
    title: written.title,
    stage: written.pattern.stage,
    lead_size: written.lead_size(),
    truth: Truth.new(written.ring()),
    calls: call_marks(written),
  }
}

// The number of the last row, which is how many changes there are.
pub fn Score.last(self) -> Size { @truth.last() }

// A lead ends with the row that the next one starts from. Row 0 counts as part of the first.
pub fn Score.lead_of(self, at: Size) -> Size { max(at - 1, 0) / @lead_size }

// The calls that are made in the rows `first..end`.
pub fn Score.calls_in(self, first: Int, end: Int) -> [CallMark] {
  @calls[
    @calls.partition_point(call => call.at < first)..@calls.partition_point(call => call.at < end)
  ]
}

fn call_marks(written: Composition) -> List<CallMark> {
  var marks = List<CallMark>()
  for lead, letter in written.leads {
    call = written.pattern.calls.get(letter) else continue
    marks.push(CallMark { at: lead * written.lead_size() + call.start + 1, letter })
  }

  marks
}
