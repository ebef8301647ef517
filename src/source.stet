// Reads a composition's file, whose lines are "name: value". README.md describes them.
import ./calling { Calling, TooLong }
import ./composition { Call, Composition, Method, Repertoire, plain }
import ./notation { Mistake }
import ./row { Stage }

const max_changes = 2_000_000  // The owner chose this limit.

// A mistake in a file. It has no line if something is missing.
pub data Problem { line: Int?, message: Text }

pub Problem is Shown {
  fn text(self) -> Text {
    if @line is some(line) { "line {line}: {@message}" } else { @message }
  }
}

type Name = title | bells | pattern | call(Char) | calls
data Entry { line: Int, name: Name, value: Str }

// Tests pass a lower `limit`, so that short compositions reach it.
pub fn parse(text: Str, limit: Size = max_changes) -> Composition {
  // No file can ask for more changes than the limit, however it's written.
  claim if succeeds { result.length <= limit }

  entries = parse_entries(text)
  bells = required(entries, :bells, "bells: 8")
  stage = on_line(bells.line, () => parse_stage(bells.value))
  written = required(entries, :pattern, "pattern: x18x18x18x18,12")
  changes = on_line(written.line, () => notation.parse(written.value, stage))

  var pattern = Method { changes }
  for entry in entries {
    :call(letter) = entry.name else continue
    call = on_line(entry.line, () => parse_call(entry.value, stage, pattern))
    pattern.calls[letter] = call
  }

  repertoire = Repertoire { stage, methods: [pattern] }
  title = entries.first_where(entry => entry.name is :title)?.value else "Untitled"
  if not entries.any(entry => entry.name is :calls) {
    return calling.plain_course(repertoire, title, limit) catch TooLong(_) {
      fail too_long(written.line, limit)
    }
  }

  // `limit_line` is the last line that starts within the limit, so it's the one to pass it. That
  // may only be known later, since three dots can cut its last lead short.
  var calls = Calling.new(repertoire, limit), limit_line = 0
  for entry in entries {
    if entry.name is not :calls { continue }
    if calls.listed_changes <= limit { limit_line = entry.line }
    calls.add(entry.value) catch e {
      match e {
        Mistake(mistake) => fail Problem { line: entry.line, message: mistake.message }
        TooLong(_) => fail too_long(limit_line, limit)
      }
    }
  }

  calls.finish(title) catch TooLong(_) { fail too_long(limit_line, limit) }
}

fn too_long(line: Int, limit: Size) -> Problem {
  Problem { line, message: "a composition can't have more than {limit.with_commas()} changes" }
}

fn on_line<T: Owned>(line: Int, read: fn() -> T fails Mistake) -> T {
  read() catch mistake { fail Problem { line, message: mistake.message } }
}

fn required(entries: [Entry], name: Name, example: Str) -> Entry {
  entries.first_where(entry => entry.name == name)
    else fail Problem { line: none, message: "it needs a line such as {example}" }
}

fn parse_entries(text: Str) -> List<Entry> {
  var entries = List<Entry>()
  for index, whole_line in text.trim_prefix("\u{feff}").lines() {
    line = index + 1
    content = whole_line.trim()
    if content.is_empty() or content.starts_with("#") { continue }

    (word, some(value)) = content.cut(':')
      else fail Problem { line, message: "expected a name, a colon and a value" }

    name = on_line(line, () => parse_name(word.trim()))
    if name is not :calls and entries.first_where(entry => entry.name == name) is some(first) {
      fail Problem { line, message: "line {first.line} has already given this" }
    }

    if value.is_blank() {
      fail Problem { line, message: "there's nothing after the colon" }
    }

    entries.push(Entry { line, name, value: value.trim() })
  }

  entries
}

fn parse_name(word: Str) -> Name {
  match word.words().list() {
    ["title"] => :title
    ["bells"] => :bells
    ["pattern"] => :pattern
    ["calls"] => :calls
    ["bob"] => :call(calling.bob)
    ["single"] => :call('s')
    ["call", written] => {
      if written.char_list() is [letter] and letter is 'a'..='z' and letter != plain {
        return :call(letter)
      }

      fail Mistake { message: "a call needs one small letter, other than {plain}" }
    }
    else => fail Mistake { message: "expected title, bells, pattern, bob, single, call or calls" }
  }
}

fn parse_stage(text: Str) -> Stage {
  if text.to_int() is some(number) and Stage.of(number) is some(stage) { return stage }
  fail Mistake { message: "there can be from 2 to {row.symbols.size} bells" }
}

// A call ends with the lead, unless it says which change it starts at, as in "5 at 3".
fn parse_call(text: Str, stage: Stage, pattern: Method) -> Call {
  (written, first) = text.cut_text(" at ")
  changes = notation.parse(written, stage)
  last_start = Size.of(pattern.changes.size - changes.size)
    else fail Mistake { message: "this call is longer than the pattern" }

  chosen = first else return Call { start: last_start, changes }
  if chosen.trim().to_int() is some(number) and 1 <= number <= last_start + 1 {
    return Call { start: number - 1, changes }
  }

  fail Mistake { message: "this call has to start at a change from 1 to {last_start + 1}" }
}
