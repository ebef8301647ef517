// Runs of consecutive bells, such as 5678 or 4321, which ringers listen out for.
import ./row { Row }

const shortest_run = 4

// The places `first..end` of a row.
pub data Run { first: Size, end: Size }

// Each run is as long as it can be. No bell is in a row twice, so a run can't turn back on itself.
pub fn runs_in(rung: Row) -> List<Run> {
  bells = rung.bells
  var runs = List<Run>(), first = 0
  for end in 1..=bells.size {
    if end < bells.size and (bells[end] - bells[end - 1]).abs() == 1 { continue }
    if end - first >= shortest_run { runs.push(Run { first, end }) }
    first = end
  }

  runs
}

// The numbers of the rows that have a run. Row 0 is only the starting point, so it doesn't count.
pub fn rows_with_runs(rows: [Row]) -> List<Size> {
  var found = List<Size>()
  for at in 1..rows.size {
    if not runs_in(rows[at]).is_empty() { found.push(at) }
  }

  found
}
