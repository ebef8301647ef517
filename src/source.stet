// Reads a composition's file, whose lines are "name: value". README.md describes them.
import ./call_notation
import ./calling { Calling }
import ./composition { Call, Composition, Kind, Method, Repertoire, TooLong, plain }
import ./ending
import ./notation { Mistake }
import ./row { Change, Stage }

const max_changes = 2_000_000  // The owner chose this limit.

// A mistake in a file. It has no line if something is missing.
pub data Problem { line: Int?, message: Text }

pub Problem is Shown {
  fn text(self) -> Text {
    if @line is some(line) { "line {line}: {@message}" } else { @message }
  }
}

type Name = title | bells | pattern | method(Char) | call(Char, method: Char?) | calls | leads

// The kind of file that a line belongs in, unless it suits both.
table kind_of(name: Name) -> Kind? {
  :pattern or :calls              => :unspliced
  :method(_) or :leads            => :spliced
  :title or :bells or :call(_, _) => none
}

// `heading` is what comes before the colon.
data Entry { line: Int, name: Name, heading: Str, value: Str }

// A call as it's written, before it's fitted to any method's lead.
data WrittenCall { start: CallStart, changes: List<Change> }

// A call ends with the lead, unless it says which change it starts at, as in "5 at 3". The message
// for an invalid start depends on the method, so that's only refused later.
type CallStart = before_lead_end | at_change(Int) | invalid

// Tests pass a lower `limit`, so that short compositions reach it.
pub fn parse(text: Str, limit: Size = max_changes) -> Composition {
  // No file can ask for more changes than the limit, however it's written.
  claim if succeeds { result.length <= limit }

  (entries, kind) = parse_entries(text)
  bells = required(entries, :bells, "bells: 8")
  stage = on_line(bells.line, () => parse_stage(bells.value))
  var methods = parse_methods(entries, stage)
  hand_out_calls(edit methods, entries, stage)
  repertoire = Repertoire { stage, kind, methods }
  title = entries.first_where(entry => entry.name is :title)?.value else "Untitled"
  match kind {
    :spliced => _ = required(entries, :leads, "leads: 5(P Lb)")
    :unspliced => {
      pattern = required(entries, :pattern, "pattern: x18x18x18x18,12")
      if not entries.any(entry => entry.name is :calls) {
        return ending.plain_course(repertoire, title, limit) catch TooLong(_) {
          fail too_long(pattern.line, limit)
        }
      }
    }
  }

  parse_calling(entries, repertoire, title, limit)
}

// What's rung for the `calls` or `leads` lines.
fn parse_calling(
  entries: [Entry],
  take repertoire: Repertoire,
  title: Str,
  limit: Size,
) -> Composition {
  // `limit_line` is the last line that starts within the limit, so it's the one to pass it. That
  // may only be known later, since three dots can cut its last lead short.
  var calls = Calling.new(repertoire, limit), limit_line = 0
  for entry in entries {
    if entry.name is not :calls | :leads { continue }
    if calls.listed_changes <= limit { limit_line = entry.line }
    calls.add(entry.value) catch e {
      match e {
        Mistake(mistake) => fail Problem { line: entry.line, message: mistake.message }
        TooLong(_) => fail too_long(limit_line, limit)
      }
    }
  }

  ending.finish(calls, title) catch TooLong(_) { fail too_long(limit_line, limit) }
}

fn too_long(line: Int, limit: Size) -> Problem {
  Problem { line, message: "a composition can't have more than {limit.with_commas()} changes" }
}

fn on_line<T: Owned>(line: Int, read: fn() -> T fails Mistake) -> T {
  read() catch mistake { fail Problem { line, message: mistake.message } }
}

fn required(entries: [Entry], name: Name, example: Str) -> Entry {
  entries.first_where(entry => entry.name == name)
    else fail Problem { line: none, message: "it needs a line such as {example}" }
}

// The first line that belongs in only one kind of file decides which this is.
fn parse_entries(text: Str) -> (List<Entry>, Kind) {
  var entries = List<Entry>()
  var kind = Kind.unspliced, deciding_line: Int? = none
  for index, whole_line in text.trim_prefix("\u{feff}").lines() {
    line = index + 1
    content = whole_line.trim()
    if content.is_empty() or content.starts_with("#") { continue }

    (word, some(value)) = content.cut(':')
      else fail Problem { line, message: "expected a name, a colon and a value" }

    name = on_line(line, () => parse_name(word.trim()))
    if kind_of(name) is some(wanted) {
      match deciding_line {
        none => (kind, deciding_line) = (wanted, line)
        some(first) => if wanted != kind {
          fail Problem {
            line,
            message: "this can't go with line {first}: use pattern and calls, or method and leads",
          }
        }
      }
    }

    if name is not :calls | :leads
        and entries.first_where(entry => entry.name == name) is some(first) {
      fail Problem { line, message: "line {first.line} has already given this" }
    }

    if value.is_blank() {
      fail Problem { line, message: "there's nothing after the colon" }
    }

    entries.push(Entry { line, name, heading: word, value: value.trim() })
  }

  (entries, kind)
}

fn parse_name(word: Str) -> Name {
  words = word.words().list()
  match words {
    ["title"] => :title
    ["bells"] => :bells
    ["pattern"] => :pattern
    ["calls"] => :calls
    ["leads"] => :leads
    ["method", ..] => :method(parse_method_letter(words.get(1) else ""))
    ["bob"] => :call(call_notation.bob, none)
    ["bob", method] => :call(call_notation.bob, parse_method_letter(method))
    ["single"] => :call('s', none)
    ["single", method] => :call('s', parse_method_letter(method))
    ["call", letter] => :call(parse_call_letter(letter), none)
    ["call", letter, method] => :call(parse_call_letter(letter), parse_method_letter(method))
    else => fail Mistake {
      message: "expected title, bells, pattern, bob, single, call or calls, or else method or leads",
    }
  }
}

fn parse_call_letter(word: Str) -> Char {
  if word.char_list() is [letter] and letter is 'a'..='z' and letter != plain { return letter }
  fail Mistake { message: "a call needs one small letter, other than {plain}" }
}

fn parse_method_letter(word: Str) -> Char {
  if word.char_list() is [letter] and letter is 'A'..='Z' { return letter }
  fail Mistake { message: "a method needs one capital letter" }
}

fn parse_stage(text: Str) -> Stage {
  if text.to_int() is some(number) and Stage.of(number) is some(stage) { return stage }
  fail Mistake { message: "there can be from 2 to {row.symbols.size} bells" }
}

// The methods in order of letter, or else the pattern. They have no calls yet.
fn parse_methods(entries: [Entry], stage: Stage) -> List<Method> {
  var methods = List<Method>()
  for entry in entries {
    if entry.name is not :pattern | :method(_) { continue }
    changes = on_line(entry.line, () => notation.parse(entry.value, stage))
    methods.push(
      if entry.name is :method(letter) {
        Method { letter, name: entry.heading.words().list()[2..].join(" "), changes }
      } else {
        Method { changes }
      }
    )
  }

  methods.sort_by(method => method.letter else ' ')
  methods
}

// Gives each call to the methods that it serves.
fn hand_out_calls(edit methods: List<Method>, entries: [Entry], stage: Stage) {
  for entry in entries {
    :call(letter, only) = entry.name else continue
    on_line(entry.line, () => {
      served = methods_served(methods, entries, letter, only)
      written = parse_call(entry.value, stage)

      // A call that every method replaces has no lead to fit, but a mistake in it is still refused.
      if served.is_empty() and written.start is :invalid {
        fail Mistake { message: "this call has to start at a change from 1 on" }
      }

      for index in served {
        call = written.fitted_to(methods[index])
        methods[index].calls[letter] = call
      }
    })
  }
}

// A call serves the `only` method that it names, or else each that has none of its own.
fn methods_served(methods: [Method], entries: [Entry], letter: Char, only: Char?) -> List<Int> {
  if only is some(method) { return [calling.method_index(methods, method)] }

  indexes = List.filled_by(methods.size, index => index)
  indexes.filter(index => not has_own_call(entries, methods[index], letter))
}

fn has_own_call(entries: [Entry], method: Method, letter: Char) -> Bool {
  method.letter is not none and entries.any(entry => entry.name == :call(letter, method.letter))
}

fn parse_call(text: Str, stage: Stage) -> WrittenCall {
  (changes, at) = text.cut_text(" at ")
  start: CallStart = match at {
    none => :before_lead_end
    some(chosen) if chosen.trim().to_int() is some(number) and number >= 1 => :at_change(number)
    some(_) => :invalid
  }

  WrittenCall { start, changes: notation.parse(changes, stage) }
}

fn WrittenCall.fitted_to(self, method: Method) -> Call {
  owner = method.as_owner()
  last_start = Size.of(method.changes.size - @changes.size)
    else fail Mistake { message: "this call is longer than the pattern{owner}" }

  match @start {
    :before_lead_end => Call { start: last_start, changes: @changes }
    :at_change(number) if number <= last_start + 1 => Call { start: number - 1, changes: @changes }
    :at_change(_) | :invalid => fail Mistake {
      message: "this call has to start at a change from 1 to {last_start + 1}{owner}",
    }
  }
}
