// Opens a composition's file, or the built-in sample.
import io
import ./score { Score }
import ./source

const sample: Str = embed "../compositions/cambridge-false.txt"

pub data Unreadable { message: Text }

// The sample is what there is without a file.
pub fn load(file: Path?) -> Score {
  text: Text = if file is some(path) {
    io.read_text(path) catch e { fail Unreadable { message: "{e.unquoted()}" } }
  } else {
    sample
  }

  Score.new(source.parse(text) catch problem { fail Unreadable { message: "{problem}" } })
}
