// Finds the log's columns by their headings.
//
// The log's first line has to be headings. A logger that restarts writes them again, perhaps in
// another order, so each later line is put to two tests in turn:
// 1. `are_headings` knows proper headings, on a line of their own. The rows below are read by them.
// 2. If the line isn't a sound row either, `hides_new_headings` guesses whether it has headings
//    that the first test missed. Those can't be used, so the rows below can't be read at all.
import time
import ./cells { loose_cells }

pub const time_column = "time"
pub const temperature_column = "celsius"

// Where each value is in a row.
pub data Columns { headings: List<Text>, time: Size, celsius: Size, samples: List<Size> }

// Why the rows below some headings can't be read.
pub data BadHeadings { reason: Text }

pub spec fn Columns.are_those_of(self, sample_names: [Text]) -> Bool {
  is_only_column(@headings, @time, time_column)
    and is_only_column(@headings, @celsius, temperature_column)
    and @samples.size == sample_names.size
    and every i, name in sample_names { is_only_column(@headings, @samples[i], name) }
}

spec fn is_only_column(headings: [Text], column: Int, name: Str) -> Bool {
  0 <= column < headings.size
    and every other, heading in headings { (heading.trim() == name) == (other == column) }
}

pub fn find_columns(names: [Text], sample_names: [Text]) -> Columns {
  claim if succeeds {
    result.headings == names and result.are_those_of(sample_names)
  }

  var samples = List<Size>()
  for name in sample_names { samples.push(find_column(names, name)) }
  Columns {
    headings: names,
    time: find_column(names, time_column),
    celsius: find_column(names, temperature_column),
    samples,
  }
}

fn find_column(names: [Text], wanted: Str) -> Size {
  claim if succeeds { is_only_column(names, result, wanted) }

  if names.count(name => name.trim() == wanted) > 1 {
    fail BadHeadings { reason: "it has two columns named {wanted}" }
  }

  names.find_where(name => name.trim() == wanted)
    else fail BadHeadings { reason: "it has no column named {wanted}" }
}

// A row has a time, so it's never taken for headings, whatever its other cells say.
pub fn are_headings(cells: [Text]) -> Bool {
  cells.all(cell => time.parse(cell.trim()) is none)
    and [time_column, temperature_column].all(name => cells.any(cell => cell.trim() == name))
}

// Headings that follow a half-written row, or are spelled another way, look like a damaged line.
// They do no harm if they leave the columns where they were.
pub fn hides_new_headings(
  damaged_line: Str,
  columns: Columns,
  sample_names: [Text],
  last_row: Str,
) -> Bool {
  names_two_columns(damaged_line, sample_names, last_row)
    and not ends_in_old_order(damaged_line, columns)
}

// Whether it names two or more. Words that the last row had too don't count.
fn names_two_columns(line: Str, sample_names: [Text], last_row: Str) -> Bool {
  names = words_in(line).filter(word => {
    word.ends_with(time_column)
      or word.ends_with(temperature_column)
      or sample_names.any(name => name.equals_no_case_ascii(word))
  })

  names.size >= 2 and names.difference(words_in(last_row)).size >= 2
}

// The cells that aren't numbers, in lower case.
fn words_in(line: Str) -> Set<Text> {
  words = loose_cells(line).filter(cell => cell.trim().to_float() is none)
  Set.of(words.map(word => word.trim().lower_ascii()))
}

// Whether it ends with headings that leave every value in the column that it has.
fn ends_in_old_order(line: Str, columns: Columns) -> Bool {
  cells = loose_cells(line)
  start = Size.of(cells.size - columns.headings.size) else return false
  ([columns.time, columns.celsius] + columns.samples).all(column => {
    (name, cell) = (columns.headings[column].trim(), cells[start + column].trim())

    // What was left of the row runs into the first heading.
    heading = if column == 0 { cell.last_bytes(name.size) } else { cell }
    if columns.samples.has(column) { heading == name } else { heading.equals_no_case_ascii(name) }
  })
}
