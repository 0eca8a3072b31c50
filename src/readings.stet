// Reads the data logger's CSV file, which arrives in pieces as it's written.
import time
import ./cells { Damage, split_cells }
import ./cycles { Celsius }
import ./headings {
  Columns, are_headings, find_columns, hides_new_headings, temperature_column, time_column,
}
import ./places { Place, Tally }
import ./problems { Problems }

pub type Ohms = F64 where it >= 0.0

pub type Resistance = ohms(Ohms) | open

// What the cells of one row say. A none is a cell that's blank or unreadable.
pub data Reading { time: Moment, celsius: Celsius?, resistances: List<Resistance?> }

// A reading, and where it is in the log.
pub data Row { reading: Reading, line: Size, place: Place }

type Header = awaited | found(Columns) | unusable(Text)

pub type Parser {
  pub readonly sample_names: List<Text>,
  max_gap: Duration,
  header: Header = :awaited,
  unfinished_line: List<u8> = [],
  line_number: Size = 0,
  // The text of the last line that wasn't damaged or headings.
  last_row: Text = "",
  pub readonly tally: Tally = Tally.new(),
  pub readonly latest_time: Moment? = none,
  // The line that has that time.
  pub readonly latest_line: Size = 0,
  // How many of the last rows were left out for being no later than it. Damaged lines aren't rows.
  pub readonly rows_behind: Size = 0,
  after_gap: Row? = none,
  pub readonly problems: Problems = Problems {},
}
  claim if @header is :found(columns) { columns.are_those_of(@sample_names) }
  claim if @after_gap is some(waiting) {
    waiting.reading.resistances.size == @sample_names.size
      and if @latest_time is some(latest) { latest < waiting.reading.time }
  }

// Whether these rows have a cell for each sample, and rise in time from after `from` to `to`.
pub spec fn are_in_order(rows: [Row], samples: Int, from: Moment?, to: Moment?) -> Bool {
  to == (if rows.last() is some(last) { last.reading.time } else { from })
    and every i, row in rows {
      row.reading.resistances.size == samples
        and if i > 0 {
          rows[i - 1].reading.time < row.reading.time
        } else {
          if from is some(time) { time < row.reading.time }
        }
    }
}

// A line below the headings.
type Line = row(Reading) | headings(List<Text>) | damaged(Damage)

data OutOfOrder { reason: Text }

pub fn Parser.new(take sample_names: List<Text>, max_gap: Duration) -> Parser {
  Parser { sample_names, max_gap }
}

// Returns the rows that these bytes complete, each later than all before it. A line isn't read
// until its line break arrives, since half of a number looks like a whole one.
pub fn Parser.add(edit self, bytes: [u8]) -> List<Row> {
  claim @sample_names == old @sample_names
  claim are_in_order(result, @sample_names.size, old @latest_time, @latest_time)

  var rows = List<Row>()
  (finished, some(rest)) = bytes.cut_last('\n') else {
    @unfinished_line.extend(bytes)
    return rows
  }

  lines = concat([@unfinished_line, finished])
  @unfinished_line = copy rest
  for line in lines.split('\n') {
    invariant are_in_order(rows, @sample_names.size, old @latest_time, @latest_time)

    @line_number += 1
    @add_line(line.utf8_lossy().trim(), edit rows)
  }

  rows
}

// Why none of this log can be read.
pub fn Parser.header_problem(self) -> Text? {
  if @header is :unusable(reason) { reason } else { none }
}

// Whether wrong dates keep the newest rows out. One such row alone may just have been repeated.
pub fn Parser.is_shut_out(self) -> Bool { @rows_behind >= 2 }

fn Parser.add_line(edit self, line: Str, edit rows: List<Row>) {
  if line.is_empty() { return }
  if @header is :awaited {
    @header = first_header(line, @sample_names)
    return
  }

  :found(columns) = @header else return
  match read_line(line, @line_number, columns, @sample_names, edit @problems) {
    :row(reading) => {
      place = @tally.add_row(reading.time, reading.celsius, is_copy: line == @last_row)
      @last_row = line
      @put_in_order(Row { reading, line: @line_number, place }, edit rows) catch out_of_order {
        @problems.note(@line_number, out_of_order.reason)
      }
    }
    :headings(cells) => @header = later_header(cells, @sample_names, @line_number)
    :damaged(damage) => {
      @problems.note(@line_number, damage.reason)
      @tally.add_damaged(line, columns.headings.size)
      if hides_new_headings(line, columns, @sample_names, @last_row) {
        @header = hidden_header(@line_number)
      }
    }
  }
}

fn read_line(
  line: Str,
  line_number: Size,
  columns: Columns,
  sample_names: [Text],
  edit problems: Problems,
) -> Line {
  proved require columns.are_those_of(sample_names)

  cells = split_cells(line) catch damage { return :damaged(damage) }
  if are_headings(cells) { return :headings(cells) }
  reading = read_row(cells, line_number, columns, sample_names, edit problems) catch damage {
    return :damaged(damage)
  }

  :row(reading)
}

fn first_header(line: Str, sample_names: [Text]) -> Header {
  cells = split_cells(line) catch damage { return :unusable(damage.reason) }
  columns = find_columns(cells, sample_names) catch bad { return :unusable(bad.reason) }
  :found(columns)
}

fn later_header(cells: [Text], sample_names: [Text], line: Size) -> Header {
  columns = find_columns(cells, sample_names) catch bad {
    return :unusable("from line {line}, {bad.reason}")
  }

  :found(columns)
}

fn hidden_header(line: Size) -> Header {
  :unusable(
    "line {line} seems to have new headings. Give them a line of their own, with the "
      + "names {time_column} and {temperature_column}"
  )
}

// An unreadable cell is left out by itself, so that one dead channel doesn't stop the whole test.
fn read_row(
  cells: [Text],
  line_number: Size,
  columns: Columns,
  sample_names: [Text],
  edit problems: Problems,
) -> Reading {
  proved require columns.are_those_of(sample_names)

  claim succeeds
    == (cells.size == columns.headings.size and time.parse(cells[columns.time].trim()) is not none)

  // **Each value comes from the column that has its name.**
  claim if succeeds {
    result.resistances.size == sample_names.size and every column, heading in columns.headings {
      cell = cells[column].trim()
      (if heading.trim() == time_column { time.parse(cell) == result.time })
        and (if heading.trim() == temperature_column {
          identical(result.celsius, read_celsius(cell))
        })
        and every i, name in sample_names {
          if heading.trim() == name { identical(result.resistances[i], read_resistance(cell)) }
        }
    }
  }

  if cells.size != columns.headings.size {
    fail Damage { reason: "expected {columns.headings.size} cells, but found {cells.size}" }
  }

  moment = time.parse(cells[columns.time].trim())
    else fail Damage { reason: "its time isn't like 2027-01-08T14:30:00Z" }

  celsius = read_celsius(cells[columns.celsius].trim())
  if celsius is none and not cells[columns.celsius].is_blank() {
    problems.note(line_number, "its temperature is unreadable")
  }

  resistances = columns.samples.map(column => read_resistance(cells[column].trim()))
  for index, column in columns.samples {
    if resistances[index] is none and not cells[column].is_blank() {
      problems.note(line_number, "the resistance of {sample_names[index]} is unreadable")
    }
  }

  Reading { time: moment, celsius, resistances }
}

fn read_celsius(cell: Str) -> Celsius? {
  claim if cell.to_float() is some(number) and -273.15 <= number <= 1000.0 {
    result is some(celsius) and celsius == number
  } else {
    result is none
  }

  Celsius.of(try cell.to_float())
}

// Meters report an open circuit as a word, or as an overload of 9.9E+37 with either sign.
fn read_resistance(cell: Str) -> Resistance? {
  claim if cell.equals_no_case_ascii("open") or cell.equals_no_case_ascii("OL") {
    result is some(:open)
  } else if cell.to_float() is some(number) and (number <= -9.9e37 or number >= 9.9e37) {
    result is some(:open)
  } else if cell.to_float() is some(number) and number >= 0.0 {
    result is some(:ohms(ohms)) and ohms == number
  } else {
    result is none
  }

  if cell.equals_no_case_ascii("open") or cell.equals_no_case_ascii("OL") { return :open }
  number = try cell.to_float()
  if number.abs() >= 9.9e37 { :open } else { :ohms(try Ohms.of(number)) }
}

// A row that's repeated mustn't count as a second bad reading. A row that comes after a gap waits
// for the next one to bear it out, since one time far in the future would shut out all the rest.
fn Parser.put_in_order(edit self, take row: Row, edit rows: List<Row>) {
  proved require row.reading.resistances.size == @sample_names.size

  // A row that's later than all before it is passed on or kept, and so is the one that was waiting.
  claim fails == (old @latest_time is some(latest) and (old row).reading.time <= latest)
  claim if succeeds {
    identical(
      rows + held_back(@after_gap),
      old rows
        + held_back(old @after_gap).filter(waiting => waiting.reading.time < (old row).reading.time)
        + [old row],
    )
  }

  claim @rows_behind == if fails { old @rows_behind + 1 } else { 0 }

  if @latest_time is some(latest) and row.reading.time <= latest {
    @rows_behind += 1
    fail OutOfOrder { reason: "its time isn't after {latest}" }
  }

  @rows_behind = 0
  if @after_gap.take() is some(waiting) {
    if waiting.reading.time < row.reading.time {
      (@latest_time, @latest_line) = (waiting.reading.time, waiting.line)
      rows.push(waiting)
    } else {
      @problems.note(waiting.line, "its time isn't before the next row's")
    }
  }

  if @latest_time is some(latest) and row.reading.time - latest <= @max_gap {
    (@latest_time, @latest_line) = (row.reading.time, row.line)
    rows.push(row)
  } else {
    @after_gap = row
  }
}

spec fn held_back(row: Row?) -> [Row] {
  if row is some(waiting) { [waiting] } else { [] }
}
