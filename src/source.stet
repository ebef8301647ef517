// Reads a composition's file, whose lines are "name: value". README.md describes them.
import ./call_notation
import ./calling { Calling }
import ./composition { Call, Composition, Kind, Method, Repertoire, TooLong, plain }
import ./ending
import ./notation { Mistake }
import ./row { Stage }

const max_changes = 2_000_000  // The owner chose this limit.

// A mistake in a file. It has no line if something is missing.
pub data Problem { line: Int?, message: Text }

pub Problem is Shown {
  fn text(self) -> Text {
    if @line is some(line) { "line {line}: {@message}" } else { @message }
  }
}

type Name = title | bells | pattern | method(Char) | call(Char, method: Char?) | calls | leads

// The kind of file that a line belongs in, unless it suits both.
table kind_of(name: Name) -> Kind? {
  :pattern or :calls              => :unspliced
  :method(_) or :leads            => :spliced
  :title or :bells or :call(_, _) => none
}

// `heading` is what comes before the colon.
data Entry { line: Int, name: Name, heading: Str, value: Str }

// Tests pass a lower `limit`, so that short compositions reach it.
pub fn parse(text: Str, limit: Size = max_changes) -> Composition {
  // No file can ask for more changes than the limit, however it's written.
  claim if succeeds { result.length <= limit }

  (entries, kind) = parse_entries(text)
  bells = required(entries, :bells, "bells: 8")
  stage = on_line(bells.line, () => parse_stage(bells.value))
  repertoire = Repertoire { stage, kind, methods: parse_methods(entries, stage) }
  title = entries.first_where(entry => entry.name is :title)?.value else "Untitled"
  match kind {
    :spliced => _ = required(entries, :leads, "leads: 5(P Lb)")
    :unspliced => {
      pattern = required(entries, :pattern, "pattern: x18x18x18x18,12")
      if not entries.any(entry => entry.name is :calls) {
        return ending.plain_course(repertoire, title, limit) catch TooLong(_) {
          fail too_long(pattern.line, limit)
        }
      }
    }
  }

  parse_calling(entries, repertoire, title, limit)
}

// What's rung for the `calls` or `leads` lines.
fn parse_calling(
  entries: [Entry],
  take repertoire: Repertoire,
  title: Str,
  limit: Size,
) -> Composition {
  // `limit_line` is the last line that starts within the limit, so it's the one to pass it. That
  // may only be known later, since three dots can cut its last lead short.
  var calls = Calling.new(repertoire, limit), limit_line = 0
  for entry in entries {
    if entry.name is not :calls | :leads { continue }
    if calls.listed_changes <= limit { limit_line = entry.line }
    calls.add(entry.value) catch e {
      match e {
        Mistake(mistake) => fail Problem { line: entry.line, message: mistake.message }
        TooLong(_) => fail too_long(limit_line, limit)
      }
    }
  }

  ending.finish(calls, title) catch TooLong(_) { fail too_long(limit_line, limit) }
}

fn too_long(line: Int, limit: Size) -> Problem {
  Problem { line, message: "a composition can't have more than {limit.with_commas()} changes" }
}

fn on_line<T: Owned>(line: Int, read: fn() -> T fails Mistake) -> T {
  read() catch mistake { fail Problem { line, message: mistake.message } }
}

fn required(entries: [Entry], name: Name, example: Str) -> Entry {
  entries.first_where(entry => entry.name == name)
    else fail Problem { line: none, message: "it needs a line such as {example}" }
}

// The first line that belongs in only one kind of file decides which this is.
fn parse_entries(text: Str) -> (List<Entry>, Kind) {
  var entries = List<Entry>()
  var kind = Kind.unspliced, deciding_line: Int? = none
  for index, whole_line in text.trim_prefix("\u{feff}").lines() {
    line = index + 1
    content = whole_line.trim()
    if content.is_empty() or content.starts_with("#") { continue }

    (word, some(value)) = content.cut(':')
      else fail Problem { line, message: "expected a name, a colon and a value" }

    name = on_line(line, () => parse_name(word.trim()))
    if kind_of(name) is some(wanted) {
      match deciding_line {
        none => (kind, deciding_line) = (wanted, line)
        some(first) => if wanted != kind {
          fail Problem {
            line,
            message: "this can't go with line {first}: use pattern and calls, or method and leads",
          }
        }
      }
    }

    if name is not :calls | :leads
        and entries.first_where(entry => entry.name == name) is some(first) {
      fail Problem { line, message: "line {first.line} has already given this" }
    }

    if value.is_blank() {
      fail Problem { line, message: "there's nothing after the colon" }
    }

    entries.push(Entry { line, name, heading: word, value: value.trim() })
  }

  (entries, kind)
}

fn parse_name(word: Str) -> Name {
  words = word.words().list()
  match words {
    ["title"] => :title
    ["bells"] => :bells
    ["pattern"] => :pattern
    ["calls"] => :calls
    ["leads"] => :leads
    ["method", ..] => :method(parse_method_letter(words.get(1) else ""))
    ["bob"] => :call(call_notation.bob, none)
    ["bob", method] => :call(call_notation.bob, parse_method_letter(method))
    ["single"] => :call('s', none)
    ["single", method] => :call('s', parse_method_letter(method))
    ["call", letter] => :call(parse_call_letter(letter), none)
    ["call", letter, method] => :call(parse_call_letter(letter), parse_method_letter(method))
    else => fail Mistake {
      message: "expected title, bells, pattern, bob, single, call or calls, or else method or leads",
    }
  }
}

fn parse_call_letter(word: Str) -> Char {
  if word.char_list() is [letter] and letter is 'a'..='z' and letter != plain { return letter }
  fail Mistake { message: "a call needs one small letter, other than {plain}" }
}

fn parse_method_letter(word: Str) -> Char {
  if word.char_list() is [letter] and letter is 'A'..='Z' { return letter }
  fail Mistake { message: "a method needs one capital letter" }
}

// The methods in order of letter, or else the pattern, each with the calls that serve it.
fn parse_methods(entries: [Entry], stage: Stage) -> List<Method> {
  var methods = List<Method>()
  for entry in entries {
    if entry.name is not :pattern | :method(_) { continue }
    changes = on_line(entry.line, () => notation.parse(entry.value, stage))
    methods.push(
      if entry.name is :method(letter) {
        Method { letter, name: entry.heading.words().list()[2..].join(" "), changes }
      } else {
        Method { changes }
      }
    )
  }

  methods.sort_by(method => method.letter else ' ')
  for entry in entries {
    :call(letter, only) = entry.name else continue
    on_line(entry.line, () => {
      served: List<Int> = if only is some(method) {
        [calling.method_index(methods, method)]
      } else {
        List
          .filled_by(methods.size, index => index)
          .filter(index => not has_own_call(entries, methods[index], letter))
      }

      if served.is_empty() { check_unused_call(entry.value, stage) }
      for index in served {
        call = parse_call(entry.value, stage, methods[index])
        methods[index].calls[letter] = call
      }
    })
  }

  methods
}

fn has_own_call(entries: [Entry], method: Method, letter: Char) -> Bool {
  method.letter is not none and entries.any(entry => entry.name == :call(letter, method.letter))
}

fn parse_stage(text: Str) -> Stage {
  if text.to_int() is some(number) and Stage.of(number) is some(stage) { return stage }
  fail Mistake { message: "there can be from 2 to {row.symbols.size} bells" }
}

// A call ends with the lead, unless it says which change it starts at, as in "5 at 3".
fn parse_call(text: Str, stage: Stage, method: Method) -> Call {
  owner = if method.letter is some(letter) { " of method {letter}" } else { "" }
  (written, first) = text.cut_text(" at ")
  changes = notation.parse(written, stage)
  last_start = Size.of(method.changes.size - changes.size)
    else fail Mistake { message: "this call is longer than the pattern{owner}" }

  chosen = first else return Call { start: last_start, changes }
  if chosen.trim().to_int() is some(number) and 1 <= number <= last_start + 1 {
    return Call { start: number - 1, changes }
  }

  fail Mistake { message: "this call has to start at a change from 1 to {last_start + 1}{owner}" }
}

// A call that every method replaces has no lead to fit, but a mistake in it is still refused.
fn check_unused_call(text: Str, stage: Stage) {
  (written, first) = text.cut_text(" at ")
  _ = notation.parse(written, stage)
  if first is some(chosen) and not (chosen.trim().to_int() is some(number) and number >= 1) {
    fail Mistake { message: "this call has to start at a change from 1 on" }
  }
}
