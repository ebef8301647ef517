// The state of the viewer. This module knows nothing about the screen.
import ./row { Change, Row }

pub type App { pub readonly rows: List<Row> }

// Plain hunt on four bells.
pub fn App.new() -> App {
  var rows: List<Row> = [row.rounds(4)]
  for at in 0..8 {
    rows.push(rows[at].after(Change { swaps: if at % 2 == 0 { [0, 2] } else { [1] } }))
  }

  App { rows }
}
