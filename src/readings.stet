// Reads the time, the temperature and the resistances in one row of the log.
import time
import ./cells { Damage }
import ./cycles { Celsius }
import ./headings { Columns, temperature_column, time_column }
import ./problems { Problems }

pub type Ohms = F64 where it >= 0.0

pub type Resistance = ohms(Ohms) | open

// What the cells of one row say. A none is a cell that's blank or unreadable.
pub data Reading { time: Moment, celsius: Celsius?, resistances: List<Resistance?> }

// An unreadable cell is left out by itself, so that one dead channel doesn't stop the whole test.
pub fn read_row(
  cells: [Text],
  line_number: Size,
  columns: Columns,
  sample_names: [Text],
  edit problems: Problems,
) -> Reading {
  proved require columns.are_those_of(sample_names)

  claim succeeds
    == (cells.size == columns.headings.size and time.parse(cells[columns.time].trim()) is not none)

  // **Each value comes from the column that has its name.**
  claim if succeeds {
    result.resistances.size == sample_names.size and every column, heading in columns.headings {
      cell = cells[column].trim()
      (if heading.trim() == time_column { time.parse(cell) == result.time })
        and (if heading.trim() == temperature_column {
          identical(result.celsius, read_celsius(cell))
        })
        and every i, name in sample_names {
          if heading.trim() == name { identical(result.resistances[i], read_resistance(cell)) }
        }
    }
  }

  if cells.size != columns.headings.size {
    fail Damage { reason: "expected {columns.headings.size} cells, but found {cells.size}" }
  }

  moment = time.parse(cells[columns.time].trim())
    else fail Damage { reason: "its time isn't like 2027-01-08T14:30:00Z" }

  celsius = read_celsius(cells[columns.celsius].trim())
  if celsius is none and not cells[columns.celsius].is_blank() {
    problems.note(line_number, "its temperature is unreadable")
  }

  resistances = columns.samples.map(column => read_resistance(cells[column].trim()))
  for index, column in columns.samples {
    if resistances[index] is none and not cells[column].is_blank() {
      problems.note(line_number, "the resistance of {sample_names[index]} is unreadable")
    }
  }

  Reading { time: moment, celsius, resistances }
}

fn read_celsius(cell: Str) -> Celsius? {
  claim if cell.to_float() is some(number) and -273.15 <= number <= 1000.0 {
    result is some(celsius) and celsius == number
  } else {
    result is none
  }

  Celsius.of(try cell.to_float())
}

// Meters report an open circuit as a word, or as an overload of 9.9E+37 with either sign.
fn read_resistance(cell: Str) -> Resistance? {
  claim if cell.equals_no_case_ascii("open") or cell.equals_no_case_ascii("OL") {
    result is some(:open)
  } else if cell.to_float() is some(number) and (number <= -9.9e37 or number >= 9.9e37) {
    result is some(:open)
  } else if cell.to_float() is some(number) and number >= 0.0 {
    result is some(:ohms(ohms)) and ohms == number
  } else {
    result is none
  }

  if cell.equals_no_case_ascii("open") or cell.equals_no_case_ascii("OL") { return :open }
  number = try cell.to_float()
  if number.abs() >= 9.9e37 { :open } else { :ohms(try Ohms.of(number)) }
}
