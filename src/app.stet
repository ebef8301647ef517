// The state of the viewer, and what the user can do to it. This module knows nothing about the
// screen.
import ./marks { Direction }
import ./row { Bell }
import ./score { Score }

pub type Mark = repeat | call | run

// From the closest to the farthest.
pub type Zoom = rows | leads | courses | whole

// How many rows the arrows and the page keys move by, which depends on the zoom and the screen.
pub data Steps { across: Int, up: Int = 1, down: Int = 1, page: Int }

// The score is frozen because the state is copied for each key.
pub type App {
  pub readonly score: Frozen<Score>,
  pub readonly cursor: Size = 0,
  pub readonly bell: Bell,  // The one that's traced.
  pub readonly zoom: Zoom = :rows,
  pub shows_help: Bool = false,
  pub notice: Text = "",  // Why the last key did nothing.
}
  claim @bell < @score.stage
  claim @cursor < @score.truth.rows.size

// It starts by tracing the tenor.
pub fn App.new(take score: Score) -> App {
  bell = score.stage - 1
  App { score: Frozen.of(score), bell }
}

// The cursor stops at the first row and at the last.
pub fn App.move_by(edit self, rows: Int) { @cursor = (@cursor + rows).clamp(0, @score.last()) }

// A positive number zooms out.
pub fn App.zoom_by(edit self, levels: Int) {
  // Rule 6: zooming doesn't lose the user's place.
  claim @cursor == old @cursor and @bell == old @bell

  if Zoom.all.get(Int(@zoom) + levels) is some(zoom) { @zoom = zoom }
}

pub fn App.linked_row(self) -> Size? { @score.link_from(@cursor) }

pub fn App.trace_bell(edit self, bell: Bell) {
  require bell < @score.stage

  @bell = bell
}

// Traces the next bell, or with -1 the one before. The treble follows the tenor.
pub fn App.trace_next(edit self, step: Int) { @bell = (@bell + step).floor_mod(@score.stage) }

pub fn App.go_to_next(edit self, mark: Mark, direction: Direction) {
  rows: [Size] = match mark {
    :repeat => @score.truth.repeats
    :call => @score.calls
    :run => @score.runs
  }

  found = marks.next(rows, @cursor, direction) else return @notice.add("There are no {mark.name}s.")
  @move_by(found - @cursor)
}

// Goes to the nearest other occurrence of the row under the cursor.
pub fn App.follow_link(edit self, direction: Direction) {
  // Rule 4: a link leads to the same row, and there's one whenever the row was rung before.
  claim @score == old @score and @score.truth.rows[@cursor] == @score.truth.rows[old @cursor]
  claim if direction is :backward {
    (@cursor < old @cursor) == any before in 0..old @cursor {
      @score.truth.rows[before] == @score.truth.rows[old @cursor]
    }
  }

  match direction {
    :backward => @cursor =
      @score.truth.earlier[@cursor] else return @notice.add("This row hasn't been rung before.")
    :forward =>
      @cursor = @score.truth.later[@cursor] else return @notice.add("This row isn't rung again.")
  }
}
