// Where a row is in the log, whatever its date. A decision keeps its row's place, and fit.stet
// compares that with the place where its date is now.
import ./cycles { Celsius }

// What the first row is known by. It has no resistances, since those may be corrected.
pub data FirstRow { time: Moment, millicelsius: Int? }

// `row` counts from 1, and counts the rows that were left out for their dates too. `damage` is the
// most rows that mending the damaged lines above it could add.
pub data Place { first: FirstRow, row: Size, damage: Size }

// Gives each row of a log its place.
pub type Tally { first: FirstRow? = none, pub readonly rows: Size = 0, damage: Size = 0 }

pub fn Tally.new() -> Tally { Tally {} }

pub fn Tally.add_row(edit self, time: Moment, celsius: Celsius?, is_copy: Bool) -> Place {
  // A copy of the row before it may be deleted like a damaged line.
  if is_copy { @damage += 1 } else { @rows += 1 }

  first = @first
    else FirstRow { time, millicelsius: celsius.map(degrees => in_thousandths(degrees)) }
  @first = first
  Place { first, row: @rows, damage: @damage }
}

// A line that has lost a line break may hold several rows.
pub fn Tally.add_damaged(edit self, line: Str, columns: Size) {
  require columns >= 2

  @damage += 1 + line.count(",") / (columns - 1)
}

fn in_thousandths(celsius: Celsius) -> Int {
  (celsius * 1000.0).round().to_int() else panic("a temperature is small")
}
