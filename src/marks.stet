// Finds marks, such as repeats or calls, in a rising list of the rows that have them.
import ./stretch { Stretch, has_row }

pub fn within(marks: [Size], rows: Stretch) -> [Size] {
  require rows.start <= rows.last
  claim if marks.is_sorted() {
    every mark in result { has_row(rows, mark) and marks.has(mark) }
  }

  claim if marks.is_sorted() {
    every mark in marks {
      if has_row(rows, mark) { result.has(mark) }
    }
  }

  first = marks.partition_point(mark => mark <= rows.start)
  marks[first..marks.partition_point(mark => mark <= rows.last)]
}

pub fn has_any(marks: [Size], rows: Stretch) -> Bool {
  require rows.start <= rows.last
  claim if marks.is_sorted() {
    result == any mark in marks { has_row(rows, mark) }
  }

  not within(marks, rows).is_empty()
}

pub type Direction = forward | backward

// Going this way from `from`, and round the end, `mark` comes no later than `other` does.
pub spec fn is_no_farther(from: Int, direction: Direction, mark: Int, other: Int) -> Bool {
  match direction {
    :forward => if (mark > from) == (other > from) { mark <= other } else { mark > from }
    :backward => if (mark < from) == (other < from) { mark >= other } else { mark < from }
  }
}

// The nearest other mark in this direction, going round to the far end if there's none.
pub fn next(marks: [Size], from: Size, direction: Direction) -> Size? {
  claim if marks.is_sorted() {
    match result {
      some(found) => marks.has(found)
        and every mark in marks { is_no_farther(from, direction, found, mark) }
      none => marks.is_empty()
    }
  }

  match direction {
    :forward => marks.get(marks.partition_point(mark => mark <= from)) else marks.first()
    :backward => marks.get(marks.partition_point(mark => mark < from) - 1) else marks.last()
  }
}

test "a stretch has the mark at its last row, and not the one at its start" {
  expect within([2, 5, 9], Stretch { start: 1, last: 8 }) == [2, 5]
  expect within([2, 5, 9], Stretch { start: 2, last: 9 }) == [5, 9]
  expect not has_any([2, 5, 9], Stretch { start: 2, last: 4 })
  expect has_any([2, 5, 9], Stretch { start: 2, last: 5 })
}

test "a search goes round the ends" {
  expect next([2, 5, 9], 2, :forward) == 5 and next([2, 5, 9], 9, :forward) == 2
  expect next([2, 5, 9], 6, :backward) == 5 and next([2, 5, 9], 2, :backward) == 9
  expect next([], 0, each(Direction.all)) is none
}
