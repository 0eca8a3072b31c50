// Splits one line of the log into its cells.
import csv

// Why a line is neither a row nor headings.
pub data Damage { reason: Text }

pub fn split_cells(line: Str) -> List<Text> {
  var rows = csv.rows(line, ',') catch e { fail Damage { reason: "{e.kind.message()}" } }
  rows.pop() else []
}

// A line's cells, even if its quotes don't pair up.
pub fn loose_cells(line: Str) -> List<Text> {
  split_cells(line) catch _ { line.split(',').map(cell => cell.replace("\"", "")) }
}
