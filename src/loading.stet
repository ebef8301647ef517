// Opens a composition's file, or the built-in sample.
import io
import ./score { Score }
import ./source

const sample: Str = embed "../compositions/cambridge-false.txt"

pub data Unreadable { message: Text }

// The sample is what there is without a file.
pub fn load(file: Path?) -> Score {
  text: Text = if file is some(path) {
    io.read_text(path) catch e { fail Unreadable { message: "{e.unquoted()}" } }
  } else {
    sample
  }

  Score.new(source.parse(text) catch problem { fail Unreadable { message: "{problem}" } })
}

// A pipe or a terminal has been emptied already, and waiting for more would freeze the screen.
pub fn load_again(file: Path) -> Score {
  found = io.stat(file) catch e { fail Unreadable { message: "{e.unquoted()}" } }
  match found?.kind {
    // If it isn't a file, `load` says what's wrong, as it would at the start.
    none | some(:file | :folder | :socket) => load(file)
    some(:pipe) => fail Unreadable { message: "a pipe can only be read once" }
    else => fail Unreadable { message: "a terminal or other device can only be read once" }
  }
}
