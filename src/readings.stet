// Reads the data logger's CSV file, which arrives in pieces as it's written.
import csv
import time
import ./cycles { Celsius }
import ./places { Place, Tally }

pub const time_column = "time"
pub const temperature_column = "celsius"

pub type Ohms = F64 where it >= 0.0

pub type Resistance = ohms(Ohms) | open

// What the cells of one row say. A none is a cell that's blank or unreadable.
pub data Reading { time: Moment, celsius: Celsius?, resistances: List<Resistance?> }

// A reading, and where it is in the log.
pub data Row { reading: Reading, line: Size, place: Place }

// Something in the log that had to be left out.
pub data Problem { line: Size, reason: Text }

// Where each value is in a row.
data Columns { headings: List<Text>, time: Size, celsius: Size, samples: List<Size> }

type Header = awaited | found(Columns) | unusable(Text)

pub type Parser {
  pub readonly sample_names: List<Text>,
  max_gap: Duration,
  header: Header = :awaited,
  unfinished_line: List<u8> = [],
  line_number: Size = 0,
  // The text of the last line that wasn't damaged or headings.
  last_row: Text = "",
  pub readonly tally: Tally = Tally.new(),
  pub readonly latest_time: Moment? = none,
  // The line that has that time.
  pub readonly latest_line: Size = 0,
  // How many of the last rows were left out for being no later than it. Damaged lines aren't rows.
  pub readonly rows_behind: Size = 0,
  after_gap: Row? = none,
  pub readonly problem_count: Size = 0,
  pub readonly latest_problem: Problem? = none,
}
  claim if @header is :found(columns) { columns.are_those_of(@sample_names) }
  claim if @after_gap is some(waiting) {
    waiting.reading.resistances.size == @sample_names.size
      and if @latest_time is some(latest) { latest < waiting.reading.time }
  }

spec fn Columns.are_those_of(self, sample_names: [Text]) -> Bool {
  is_only_column(@headings, @time, time_column)
    and is_only_column(@headings, @celsius, temperature_column)
    and @samples.size == sample_names.size
    and every i, name in sample_names { is_only_column(@headings, @samples[i], name) }
}

spec fn is_only_column(headings: [Text], column: Int, name: Str) -> Bool {
  0 <= column < headings.size
    and every other, heading in headings { (heading.trim() == name) == (other == column) }
}

// Whether these rows have a cell for each sample, and rise in time from after `from` to `to`.
pub spec fn are_in_order(rows: [Row], samples: Int, from: Moment?, to: Moment?) -> Bool {
  to == (if rows.last() is some(last) { last.reading.time } else { from })
    and every i, row in rows {
      row.reading.resistances.size == samples
        and if i > 0 {
          rows[i - 1].reading.time < row.reading.time
        } else {
          if from is some(time) { time < row.reading.time }
        }
    }
}

data Unusable { reason: Text }

pub fn Parser.new(take sample_names: List<Text>, max_gap: Duration) -> Parser {
  Parser { sample_names, max_gap }
}

// Returns the rows that these bytes complete, each later than all before it. A line isn't read
// until its line break arrives, since half of a number looks like a whole one.
pub fn Parser.add(edit self, bytes: [u8]) -> List<Row> {
  claim @sample_names == old @sample_names
  claim are_in_order(result, @sample_names.size, old @latest_time, @latest_time)

  var rows = List<Row>()
  (finished, some(rest)) = bytes.cut_last('\n') else {
    @unfinished_line.extend(bytes)
    return rows
  }

  lines = concat([@unfinished_line, finished])
  @unfinished_line = copy rest
  for line in lines.split('\n') {
    invariant are_in_order(rows, @sample_names.size, old @latest_time, @latest_time)

    @line_number += 1
    @add_line(line.utf8_lossy().trim(), edit rows) catch unusable {
      if @header is :awaited {
        @header = :unusable(unusable.reason)
      } else {
        @note_problem(@line_number, unusable.reason)
      }
    }
  }

  rows
}

// Why none of this log can be read.
pub fn Parser.header_problem(self) -> Text? {
  if @header is :unusable(reason) { reason } else { none }
}

// Whether wrong dates keep the newest rows out. One such row alone may just have been repeated.
pub fn Parser.is_shut_out(self) -> Bool { @rows_behind >= 2 }

fn Parser.add_line(edit self, line: Str, edit rows: List<Row>) {
  if line.is_empty() { return }
  found = @read_line(line) catch damage {
    @note_damage(line)
    fail damage
  }

  reading = take found else return
  place = @tally.add_row(reading.time, reading.celsius, is_copy: line == @last_row)
  @last_row = line
  @put_in_order(Row { reading, line: @line_number, place }, edit rows)
}

// Returns the line's reading if it's a row, and fails if it's damaged.
fn Parser.read_line(edit self, line: Str) -> Reading? {
  match @header {
    :awaited => @header = :found(find_columns(split_cells(line), @sample_names))
    :found(columns) => {
      cells = split_cells(line)
      if not are_headings(cells) { return @read_row(cells, columns) }
      @header = later_header(cells, @sample_names, @line_number)
    }
    :unusable(_) => {}
  }

  none
}

// A row has a time, so it's never taken for headings, whatever its other cells say.
fn are_headings(cells: [Text]) -> Bool {
  cells.all(cell => time.parse(cell.trim()) is none)
    and [time_column, temperature_column].all(name => cells.any(cell => cell.trim() == name))
}

// A logger that restarts writes its headings again, and its columns may have moved.
fn later_header(cells: [Text], sample_names: [Text], line: Size) -> Header {
  columns = find_columns(cells, sample_names) catch unusable {
    return :unusable("from line {line}, {unusable.reason}")
  }

  :found(columns)
}

fn Parser.note_damage(edit self, line: Str) {
  :found(columns) = @header else return
  @tally.add_damaged(line, columns.headings.size)

  // Headings that follow a half-written row, or are spelled another way, look like a damaged line.
  // The rows below can't be trusted unless their columns are where they were.
  if @names_columns(line) and not ends_with_headings(line, columns) {
    @header = :unusable(
      "line {@line_number} seems to have new headings. Give them a line of their own, with the "
        + "names {time_column} and {temperature_column}"
    )
  }
}

// Whether it names two or more. Words that the last row had too don't count.
fn Parser.names_columns(self, line: Str) -> Bool {
  names = words_in(line).filter(word => {
    word.ends_with(time_column)
      or word.ends_with(temperature_column)
      or @sample_names.any(name => name.equals_no_case_ascii(word))
  })

  names.size >= 2 and names.difference(words_in(@last_row)).size >= 2
}

// The cells that aren't numbers, in lower case.
fn words_in(line: Str) -> Set<Text> {
  words = loose_cells(line).filter(cell => cell.trim().to_float() is none)
  Set.of(words.map(word => word.trim().lower_ascii()))
}

// Whether a damaged line ends with headings that leave every value in the column that it has.
fn ends_with_headings(line: Str, columns: Columns) -> Bool {
  cells = loose_cells(line)
  start = Size.of(cells.size - columns.headings.size) else return false
  ([columns.time, columns.celsius] + columns.samples).all(column => {
    (name, cell) = (columns.headings[column].trim(), cells[start + column].trim())

    // What was left of the row runs into the first heading.
    heading = if column == 0 { cell.last_bytes(name.size) } else { cell }
    if columns.samples.has(column) { heading == name } else { heading.equals_no_case_ascii(name) }
  })
}

// A line's cells, even if its quotes don't pair up.
fn loose_cells(line: Str) -> List<Text> {
  split_cells(line) catch _ { line.split(',').map(cell => cell.replace("\"", "")) }
}

fn split_cells(line: Str) -> List<Text> {
  var rows = csv.rows(line, ',') catch e { fail Unusable { reason: "{e.kind.message()}" } }
  rows.pop() else []
}

fn find_columns(names: [Text], sample_names: [Text]) -> Columns {
  claim if succeeds {
    result.headings == names and result.are_those_of(sample_names)
  }

  var samples = List<Size>()
  for name in sample_names { samples.push(find_column(names, name)) }
  Columns {
    headings: names,
    time: find_column(names, time_column),
    celsius: find_column(names, temperature_column),
    samples,
  }
}

fn find_column(names: [Text], wanted: Str) -> Size {
  claim if succeeds { is_only_column(names, result, wanted) }

  if names.count(name => name.trim() == wanted) > 1 {
    fail Unusable { reason: "it has two columns named {wanted}" }
  }

  names.find_where(name => name.trim() == wanted)
    else fail Unusable { reason: "it has no column named {wanted}" }
}

// An unreadable cell is left out by itself, so that one dead channel doesn't stop the whole test.
fn Parser.read_row(edit self, cells: [Text], columns: Columns) -> Reading {
  proved require columns.are_those_of(@sample_names)

  claim identical(self, Parser {
    ..old self,
    problem_count: @problem_count,
    latest_problem: @latest_problem,
  })

  claim succeeds
    == (cells.size == columns.headings.size and time.parse(cells[columns.time].trim()) is not none)

  // **Each value comes from the column that has its name.**
  claim if succeeds {
    result.resistances.size == @sample_names.size and every column, heading in columns.headings {
      cell = cells[column].trim()
      (if heading.trim() == time_column { time.parse(cell) == result.time })
        and (if heading.trim() == temperature_column {
          identical(result.celsius, read_celsius(cell))
        })
        and every i, name in @sample_names {
          if heading.trim() == name { identical(result.resistances[i], read_resistance(cell)) }
        }
    }
  }

  if cells.size != columns.headings.size {
    fail Unusable { reason: "expected {columns.headings.size} cells, but found {cells.size}" }
  }

  moment = time.parse(cells[columns.time].trim())
    else fail Unusable { reason: "its time isn't like 2027-01-08T14:30:00Z" }

  celsius = read_celsius(cells[columns.celsius].trim())
  if celsius is none and not cells[columns.celsius].is_blank() {
    @note_problem(@line_number, "its temperature is unreadable")
  }

  resistances = columns.samples.map(column => read_resistance(cells[column].trim()))
  for index, column in columns.samples {
    if resistances[index] is none and not cells[column].is_blank() {
      @note_problem(@line_number, "the resistance of {@sample_names[index]} is unreadable")
    }
  }

  Reading { time: moment, celsius, resistances }
}

fn read_celsius(cell: Str) -> Celsius? {
  claim if cell.to_float() is some(number) and -273.15 <= number <= 1000.0 {
    result is some(celsius) and celsius == number
  } else {
    result is none
  }

  Celsius.of(try cell.to_float())
}

// Meters report an open circuit as a word, or as an overload of 9.9E+37 with either sign.
fn read_resistance(cell: Str) -> Resistance? {
  claim if cell.equals_no_case_ascii("open") or cell.equals_no_case_ascii("OL") {
    result is some(:open)
  } else if cell.to_float() is some(number) and (number <= -9.9e37 or number >= 9.9e37) {
    result is some(:open)
  } else if cell.to_float() is some(number) and number >= 0.0 {
    result is some(:ohms(ohms)) and ohms == number
  } else {
    result is none
  }

  if cell.equals_no_case_ascii("open") or cell.equals_no_case_ascii("OL") { return :open }
  number = try cell.to_float()
  if number.abs() >= 9.9e37 { :open } else { :ohms(try Ohms.of(number)) }
}

// A row that's repeated mustn't count as a second bad reading. A row that comes after a gap waits
// for the next one to bear it out, since one time far in the future would shut out all the rest.
fn Parser.put_in_order(edit self, take row: Row, edit rows: List<Row>) {
  proved require row.reading.resistances.size == @sample_names.size

  // A row that's later than all before it is passed on or kept, and so is the one that was waiting.
  claim fails == (old @latest_time is some(latest) and (old row).reading.time <= latest)
  claim if succeeds {
    identical(
      rows + held_back(@after_gap),
      old rows
        + held_back(old @after_gap).filter(waiting => waiting.reading.time < (old row).reading.time)
        + [old row],
    )
  }

  claim @rows_behind == if fails { old @rows_behind + 1 } else { 0 }

  if @latest_time is some(latest) and row.reading.time <= latest {
    @rows_behind += 1
    fail Unusable { reason: "its time isn't after {latest}" }
  }

  @rows_behind = 0
  if @after_gap.take() is some(waiting) {
    if waiting.reading.time < row.reading.time {
      (@latest_time, @latest_line) = (waiting.reading.time, waiting.line)
      rows.push(waiting)
    } else {
      @note_problem(waiting.line, "its time isn't before the next row's")
    }
  }

  if @latest_time is some(latest) and row.reading.time - latest <= @max_gap {
    (@latest_time, @latest_line) = (row.reading.time, row.line)
    rows.push(row)
  } else {
    @after_gap = row
  }
}

spec fn held_back(row: Row?) -> [Row] {
  if row is some(waiting) { [waiting] } else { [] }
}

fn Parser.note_problem(edit self, line: Size, reason: Str) {
  @problem_count += 1
  @latest_problem = Problem { line, reason }
}
