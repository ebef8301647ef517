// The state of the viewer, and what the user can do to it. This module knows nothing about the
// screen.
import system
import ./loading
import ./marks { Direction }
import ./row { Bell, Row }
import ./score { Score }
import ./truth

pub table Mark  | plural: Str {
  repeat        | "repeats"
  call          | "calls"
  run           | "runs"
  method_change | "changes of method"
}

// From the closest to the farthest.
pub type Zoom = rows | leads | courses | whole

// The keys and the marks, or the table of the work.
pub type Dialog = help | work

// How many rows the arrows and the page keys move by, which depends on the zoom and the screen.
pub data Steps { left: Int, right: Int, up: Int = 1, down: Int = 1, page_up: Int, page_down: Int }

// The score is frozen because the state is copied for each key.
pub type App {
  file: Path?,  // The built-in sample has none.
  pub readonly score: Frozen<Score>,
  pub readonly cursor: Size = 0,
  pub readonly bell: Bell,  // The one that's traced.
  pub readonly zoom: Zoom = :rows,
  pub dialog: Dialog? = none,          // The one that's open.
  pub notice: Text = "",               // What the last key did, or why it did nothing.
  pub readonly warning: Text? = none,  // Why the last reload failed.
}
  claim @bell < @score.stage
  claim @cursor < @score.truth.rows.size

// It starts by tracing the tenor.
pub fn App.new(take score: Score, take file: Path? = none) -> App {
  bell = score.stage - 1
  App { file, score: Frozen.of(score), bell }
}

// Reads the file again, and keeps as much of the user's place as the new composition has.
pub fn App.reload(edit self) {
  claim @zoom == old @zoom

  // Rule 10: nothing of the old score is left. `load` is also what opens the file at the start.
  claim every loading.load(_) returned fresh {
    @score == Frozen.of(fresh)
      and @cursor == (if old @cursor < fresh.truth.rows.size { old @cursor } else { fresh.last() })
      and @bell == (if old @bell < fresh.stage { old @bell } else { fresh.stage - 1 })
      and @warning is none
  }

  // Rule 11. The old composition mustn't pass for the new one, either.
  claim if not loading.load returned _ {
    @score == old @score and @cursor == old @cursor and @bell == old @bell
  }

  claim @file is none or @warning is not none or loading.load returned _

  file = @file else return @notice.add("There's no file to reload.")
  score = loading.load_again(file) catch e {
    // Control characters are escaped, as they are in the message at the start.
    @warning = "Not reloaded: {system.unquoted_line(e.message)}"
    return
  }

  @cursor = min(@cursor, score.last())
  @bell = min(@bell, score.stage - 1)
  @score = Frozen.of(score)
  @warning = none
  @notice.add("Reloaded.")
}

// The cursor stops at the first row and at the last.
pub fn App.move_by(edit self, rows: Int) { @cursor = (@cursor + rows).clamp(0, @score.last()) }

// How many rows it is to move by a lead to the left and to the right, or by `least` if that's more.
// Spliced leads differ in length, so there it's to a lead end.
pub fn App.lead_steps(self, least: Size = 1) -> (Int, Int) {
  if not @score.is_spliced {
    step = max(@score.longest_lead, least)
    return (step, step)
  }

  before = @score.whole_lead(max(@cursor - least + 1, 0)).start
  after = @score.whole_lead(@cursor + least).last
  (@cursor - before, after - @cursor)
}

// A positive number zooms out.
pub fn App.zoom_by(edit self, levels: Int) {
  // Rule 6: zooming doesn't lose the user's place.
  claim @cursor == old @cursor and @bell == old @bell and @score == old @score
  claim if 0 <= Int(old @zoom) + levels < 4 { Int(@zoom) == Int(old @zoom) + levels }

  if Zoom.all.get(Int(@zoom) + levels) is some(zoom) { @zoom = zoom }
}

pub fn App.linked_row(self) -> Size? { @score.link_from(@cursor) }

pub fn App.trace_bell(edit self, bell: Bell) {
  require bell < @score.stage

  @bell = bell
}

// Traces the next bell, or with -1 the one before. The treble follows the tenor.
pub fn App.trace_next(edit self, step: Int) { @bell = (@bell + step).floor_mod(@score.stage) }

pub fn App.go_to_next(edit self, mark: Mark, direction: Direction) {
  // If anything repeats, the search lands on a repeat, and passes over none on its way.
  spec rung = (old @score).truth.rows
  claim @score == old @score
  claim if mark is :repeat {
    every at in 0..rung.size {
      if truth.is_repeat(rung, at) {
        truth.is_repeat(rung, @cursor) and marks.is_no_farther(old @cursor, direction, @cursor, at)
      }
    }
  }

  rows: [Size] = match mark {
    :repeat => @score.truth.repeats
    :call => @score.call_rows
    :run => @score.run_rows
    :method_change => @score.method_change_rows
  }

  found =
    marks.next(rows, @cursor, direction) else return @notice.add("There are no {mark.plural}.")
  @move_by(found - @cursor)
}

// Goes to the nearest other occurrence of the row under the cursor.
pub fn App.follow_link(edit self, direction: Direction) {
  // Rule 4: a link leads to the same row, and there's one whenever the row was rung before.
  claim @score == old @score and @score.truth.rows[@cursor] == @score.truth.rows[old @cursor]
  claim if direction is :backward {
    (@cursor < old @cursor) == any before in 0..old @cursor {
      @score.truth.rows[before] == @score.truth.rows[old @cursor]
    }
  }

  // It's the nearest in that direction, so following the links visits every occurrence.
  claim is_link_from(@score.truth.rows, old @cursor, direction, @cursor)

  match direction {
    :backward => @cursor =
      @score.truth.earlier[@cursor] else return @notice.add("This row hasn't been rung before.")
    :forward =>
      @cursor = @score.truth.later[@cursor] else return @notice.add("This row isn't rung again.")
  }
}

// `to` is the nearest occurrence of row `from` in this direction, or `from` itself if there's none.
spec fn is_link_from(rows: [Row], from: Size, direction: Direction, to: Size) -> Bool {
  link: Size? = if to == from { none } else { to }
  match direction {
    :backward => truth.links_back(rows, from, link)
    :forward => truth.links_forward(rows, from, link)
  }
}
