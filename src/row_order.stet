// Passes the log's rows on in order of time, and leaves out those whose dates can't be right.
import ./cycles { is_gap }
import ./places { Place }
import ./problems { Problems }
import ./readings { Reading }

// A reading, and where it is in the log.
pub data Row { reading: Reading, line: Size, place: Place }

pub type RowOrder {
  max_gap: Duration,
  // The time and the line of the latest row that was passed on.
  pub readonly latest_time: Moment? = none,
  pub readonly latest_line: Size = 0,
  // How many of the last rows were left out for being no later than it. Damaged lines aren't rows.
  pub readonly rows_behind: Size = 0,
  // A row that's waiting for the next one.
  pub readonly after_gap: Row? = none,
}
  claim if @after_gap is some(waiting) and @latest_time is some(latest) {
    latest < waiting.reading.time
  }

pub fn RowOrder.new(max_gap: Duration) -> RowOrder { RowOrder { max_gap } }

// A row that's repeated mustn't count as a second bad reading. A row that comes after a gap waits
// for the next one to bear it out, since one time far in the future would shut out all the rest.
pub fn RowOrder.add(edit self, take row: Row, edit passed: List<Row>, edit problems: Problems) {
  spec time = (old row).reading.time
  spec is_behind = old @latest_time is some(latest) and time <= latest

  // A row that's later than all before it is passed on or kept, and so is the one that was waiting.
  claim if is_behind {
    identical(passed, old passed) and identical(@after_gap, old @after_gap)
  } else {
    identical(
      passed + held_back(@after_gap),
      old passed
        + held_back(old @after_gap).filter(waiting => waiting.reading.time < time)
        + [old row],
    )
  }

  claim @rows_behind == if is_behind { old @rows_behind + 1 } else { 0 }

  if @latest_time is some(latest) and row.reading.time <= latest {
    @rows_behind += 1
    problems.note(row.line, "its time isn't after {latest}")
    return
  }

  @rows_behind = 0
  if @after_gap.take() is some(waiting) {
    if waiting.reading.time < row.reading.time {
      (@latest_time, @latest_line) = (waiting.reading.time, waiting.line)
      passed.push(waiting)
    } else {
      problems.note(waiting.line, "its time isn't before the next row's")
    }
  }

  if @latest_time is some(latest) and not is_gap(latest, row.reading.time, @max_gap) {
    (@latest_time, @latest_line) = (row.reading.time, row.line)
    passed.push(row)
  } else {
    @after_gap = row
  }
}

// Whether wrong dates keep the newest rows out. One such row alone may just have been repeated.
pub fn RowOrder.is_shut_out(self) -> Bool { @rows_behind >= 2 }

spec fn held_back(row: Row?) -> [Row] {
  if row is some(waiting) { [waiting] } else { [] }
}

// Whether these rows have a cell for each sample, and rise in time from after `from` to `to`.
pub spec fn are_in_order(rows: [Row], samples: Int, from: Moment?, to: Moment?) -> Bool {
  to == (if rows.last() is some(last) { last.reading.time } else { from })
    and every i, row in rows {
      row.reading.resistances.size == samples
        and if i > 0 {
          rows[i - 1].reading.time < row.reading.time
        } else {
          if from is some(time) { time < row.reading.time }
        }
    }
}
