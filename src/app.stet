// The state of the viewer, and what the user can do to it. This module knows nothing about the
// screen.
import ./row { Bell }
import ./score { Score }

// The score is frozen because the state is copied for each key.
pub type App {
  pub readonly score: Frozen<Score>,
  pub readonly cursor: Size = 0,
  pub readonly bell: Bell,  // The one that's traced.
}
  claim @bell < @score.stage
  claim @cursor < @score.truth.rows.size

// It starts by tracing the tenor.
pub fn App.new(take score: Score) -> App {
  bell = score.stage - 1
  App { score: Frozen.of(score), bell }
}

// The cursor stops at the first row and at the last.
pub fn App.move_by(edit self, rows: Int) { @cursor = (@cursor + rows).clamp(0, @score.last()) }

pub fn App.trace_bell(edit self, bell: Bell) {
  require bell < @score.stage

  @bell = bell
}

// Traces the next bell, or with -1 the one before. The treble follows the tenor.
pub fn App.trace_next(edit self, step: Int) { @bell = (@bell + step).floor_mod(@score.stage) }
