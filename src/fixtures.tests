// The Trial: a small test, with its plan and its log, that the other tests share.
import ./parser { Parser }
import ./plan { Plan }
import ./row_order { Row }
import ./survival { Life }

pub const plan_json = """
  \{
    "name": "Trial",
    "cycle": \{"hot_celsius": 125, "cold_celsius": -40, "dwell_seconds": 120, "max_gap_seconds": 90},
    "bad_readings_to_fail": 3,
    "designs": [
      \{"name": "Lead", "max_ohms": 1.2, "samples": ["A1", "A2"]},
      \{"name": "Tin", "max_ohms": 2.4, "samples": ["B1", "B2"]}
    ]
  }
  """

pub fn small_plan() -> Plan {
  plan.parse(plan_json) catch e { panic("the plan is valid: {e}") }
}

pub const log_header = "time,celsius,A1,A2,B1,B2\n"

pub const rows_per_cycle = 6

pub fn time_of_row(row: Int) -> Moment { Moment.epoch() + 1m * row }

// The log's rows for some whole cycles, the first of which is cycle number `first`, from 0. Each
// cycle has a character for each sample: a dot if it's sound, x if it's open, and a space if it
// isn't measured.
pub fn log_rows(cycles: [Str], first: Int = 0) -> Text {
  var rows = ""
  for index, marks in cycles {
    cells = marks.replace(".", ",1").replace("x", ",open").replace(" ", ",")
    for step in 0..rows_per_cycle {
      row = (first + index) * rows_per_cycle + step
      rows.add("{time_of_row(row)},{if step < 3 { 125 } else { -40 }}{cells}\n")
    }
  }

  rows
}

// A whole log of these cycles.
pub fn log_of(cycles: [Str]) -> Text { log_header + log_rows(cycles) }

// The same, with enough blank lines after it that it takes three steps to read.
pub fn long_log_of(cycles: [Str]) -> Text { log_of(cycles) + "{" ".repeat(9999)}\n".repeat(250) }

pub fn rows_of(cycles: [Str]) -> List<Row> {
  var parser = Parser.new(small_plan().sample_names(), 90s)
  parser.add(log_of(cycles))
}

pub fn lives_of(failed: [Size], censored: [Size]) -> List<Life> {
  failed.map(age => Life { age, has_failed: true })
    + censored.map(age => Life { age, has_failed: false })
}
