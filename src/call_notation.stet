// Reads the text of a `calls` line, such as "5(2M 2W 3H)", or of a `leads` line, such as "5(P Lb)".
import scan
import ./composition { Kind, TooLong, plain }
import ./notation { Mistake }

// The call that's made at a position that has no letter before it.
pub const bob: Char = 'b'

const digits = ascii_set("0123456789")

// A lead with this letter as its call, and in this method if it's spliced. If there's a position,
// plain leads come first, until that lead would leave the tenor there.
pub data Step { method: Char? = none, letter: Char, position: Char? = none }

// Writes out the counts and the brackets, which are the same in both kinds of file.
pub fn parse(text: Str, kind: Kind, limit: Size) -> List<Step> {
  var input = scan.new(text), steps = List<Step>()
  var open_groups = List<(Size, Int)>()  // Each one's first step, and its count.
  while input.skip_to_token() is not none {
    if input.eat(")") {
      (first, count) = open_groups.pop() else fail Mistake { message: "a ) has no ( before it" }
      repeat(edit steps, first, count, limit)
      continue
    }

    count = parse_count(edit input)
    if input.eat_token("(") {
      open_groups.push((steps.size, count))
    } else {
      steps.push(match kind {
        :unspliced => parse_unspliced_step(edit input)
        :spliced => parse_spliced_step(edit input)
      })

      repeat(edit steps, steps.size - 1, count, limit)
    }
  }

  if not open_groups.is_empty() { fail Mistake { message: "a ( isn't closed on this line" } }
  steps
}

fn parse_count(edit input: scan.Scanner) -> Int {
  written = input.eat_while(digits)
  if written.is_empty() { return 1 }

  // The count in "P2 L" may be meant for the P, and the one in "W 4 H" may mean Fourths.
  if input.peek() is some(' ' | '\t') {
    fail Mistake { message: "a count can't have a space after it" }
  }

  count = written.to_int() else fail TooLong {}  // It's too large even for an Int.
  if count == 0 {
    fail Mistake { message: "a call can't be made {written} times" }
  }

  count
}

// In a `calls` line: a call's small letter, a position's capital, or both, as in "b", "H" or "sH".
fn parse_unspliced_step(edit input: scan.Scanner) -> Step {
  first = input.next() else fail Mistake { message: "expected a call after the number" }
  if first is 'A'..='Z' { return Step { letter: bob, position: first } }
  if first is not 'a'..='z' {
    fail Mistake { message: "expected a call, but found {first}" }
  }

  Step {
    letter: first,
    position: if input.peek() is some('A'..='Z') { input.next() } else { none },
  }
}

// In a `leads` line: a method's capital, with any call straight after it, as in "P" or "Lb".
fn parse_spliced_step(edit input: scan.Scanner) -> Step {
  method = input.next() else fail Mistake { message: "expected a lead after the number" }
  if method is not 'A'..='Z' {
    fail Mistake { message: "expected a method's capital letter, but found {method}" }
  }

  call = if input.peek() is some('a'..='z') { input.next() } else { none }
  Step { method, letter: call else plain }
}

// Makes the steps from `first` on happen `count` times in all. It only touches those that it adds,
// since nested brackets would otherwise take quadratic time.
fn repeat(edit steps: List<Step>, first: Size, count: Int, limit: Size) {
  group_size = steps.size - first
  if group_size == 0 { fail Mistake { message: "there's no call between ( and )" } }

  // Each step rings at least one change.
  if count > (limit - first) / group_size { fail TooLong {} }

  added = (count - 1) * group_size
  steps.reserve(added)
  for at in first..first + added { steps.push(steps[at]) }
}
