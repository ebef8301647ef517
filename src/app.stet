// The state of the viewer, and what the user can do to it. This module knows nothing about the
// screen.
import ./score { Score }

// The score is frozen because the state is copied for each key.
pub type App { pub readonly score: Frozen<Score>, pub readonly cursor: Size = 0 }
  claim @cursor < @score.truth.rows.size

pub fn App.new(take score: Score) -> App { App { score: Frozen.of(score) } }

// The cursor stops at the first row and at the last.
pub fn App.move_by(edit self, rows: Int) { @cursor = (@cursor + rows).clamp(0, @score.last()) }
