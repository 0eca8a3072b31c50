// Reads the data logger's CSV file, which arrives in pieces as it's written. It sorts the lines
// into rows, headings and damage, and hands each to the module that deals with it.
import ./cells { Damage, split_cells }
import ./headings {
  Columns, are_headings, find_columns, hides_new_headings, temperature_column, time_column,
}
import ./places { Tally }
import ./problems { Problems }
import ./readings { Reading, read_row }
import ./row_order { Row, RowOrder, are_in_order }

// The headings that the next row would be read by. Once they're unusable, no more rows are read.
type Header = awaited | found(Columns) | unusable(Text)

// A line below the headings.
type Line = row(Reading) | headings(List<Text>) | damaged(Damage)

pub type Parser {
  pub readonly sample_names: List<Text>,
  header: Header = :awaited,
  unfinished_line: List<u8> = [],
  line_number: Size = 0,
  // The text of the last line that wasn't damaged or headings.
  last_row: Text = "",
  pub readonly tally: Tally = Tally.new(),
  pub readonly order: RowOrder,
  pub readonly problems: Problems = Problems {},
}
  claim if @header is :found(columns) { columns.are_those_of(@sample_names) }
  claim if @order.after_gap is some(waiting) {
    waiting.reading.resistances.size == @sample_names.size
  }

pub fn Parser.new(take sample_names: List<Text>, max_gap: Duration) -> Parser {
  Parser { sample_names, order: RowOrder.new(max_gap) }
}

// Returns the rows that these bytes complete, each later than all before it. A line isn't read
// until its line break arrives, since half of a number looks like a whole one.
pub fn Parser.add(edit self, bytes: [u8]) -> List<Row> {
  claim @sample_names == old @sample_names
  claim are_in_order(result, @sample_names.size, old @order.latest_time, @order.latest_time)

  var rows = List<Row>()
  (finished, some(rest)) = bytes.cut_last('\n') else {
    @unfinished_line.extend(bytes)
    return rows
  }

  lines = concat([@unfinished_line, finished])
  @unfinished_line = copy rest
  for line in lines.split('\n') {
    invariant are_in_order(rows, @sample_names.size, old @order.latest_time, @order.latest_time)

    @line_number += 1
    @add_line(line.utf8_lossy().trim(), edit rows)
  }

  rows
}

// Why none of this log can be read.
pub fn Parser.header_problem(self) -> Text? {
  if @header is :unusable(reason) { reason } else { none }
}

fn Parser.add_line(edit self, line: Str, edit rows: List<Row>) {
  if line.is_empty() { return }
  if @header is :awaited {
    @header = first_header(line, @sample_names)
    return
  }

  :found(columns) = @header else return
  match read_line(line, @line_number, columns, @sample_names, edit @problems) {
    :row(reading) => {
      place = @tally.add_row(reading.time, reading.celsius, is_copy: line == @last_row)
      @last_row = line
      @order.add(Row { reading, line: @line_number, place }, edit rows, edit @problems)
    }
    :headings(cells) => @header = later_header(cells, @sample_names, @line_number)
    :damaged(damage) => {
      @problems.note(@line_number, damage.reason)
      @tally.add_damaged(line, columns.headings.size)
      if hides_new_headings(line, columns, @sample_names, @last_row) {
        @header = hidden_header(@line_number)
      }
    }
  }
}

fn read_line(
  line: Str,
  line_number: Size,
  columns: Columns,
  sample_names: [Text],
  edit problems: Problems,
) -> Line {
  proved require columns.are_those_of(sample_names)

  cells = split_cells(line) catch damage { return :damaged(damage) }
  if are_headings(cells) { return :headings(cells) }
  reading = read_row(cells, line_number, columns, sample_names, edit problems) catch damage {
    return :damaged(damage)
  }

  :row(reading)
}

fn first_header(line: Str, sample_names: [Text]) -> Header {
  cells = split_cells(line) catch damage { return :unusable(damage.reason) }
  columns = find_columns(cells, sample_names) catch bad { return :unusable(bad.reason) }
  :found(columns)
}

fn later_header(cells: [Text], sample_names: [Text], line: Size) -> Header {
  columns = find_columns(cells, sample_names) catch bad {
    return :unusable("from line {line}, {bad.reason}")
  }

  :found(columns)
}

fn hidden_header(line: Size) -> Header {
  :unusable(
    "line {line} seems to have new headings. Give them a line of their own, with the "
      + "names {time_column} and {temperature_column}"
  )
}
