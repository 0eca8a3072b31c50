// Whether the decisions fit the log. A decision takes effect by the date of its reading, so a log
// that has been cut or corrected could put it in the wrong place. While a standing decision is a
// misfit, there are no results.
import ./board { Board }
import ./decisions { Decision }
import ./places { Place }

// `at` is the decision's position among those that were made.
pub data Misfit { at: Size, reason: Reason }

pub type Reason = log_begins_after | log_ends_before | date_on_other_row

// The last standing decision that doesn't fit, for a board that has read a log of this many rows.
pub fn last_misfit(made: [Decision], test_board: Board, log_rows: Size) -> Misfit? {
  claim (result is none) == all_fit(made, test_board, log_rows)
  claim if result is some(misfit) { misfit.at < made.size and made[misfit.at].undone is none }

  for at, decision in reverse made {
    if decision.undone is none and why_misfit(decision, test_board, log_rows) is some(reason) {
      return Misfit { at, reason }
    }
  }

  none
}

// Whether the log still has the stretch of the test in which each standing decision was made, and
// none of them has been found on another row.
pub spec fn all_fit(made: [Decision], test_board: Board, log_rows: Size) -> Bool {
  every decision in made {
    if decision.undone is none {
      test_board.readings.first() is some(first)
        and test_board.readings.last() is some(last)
        and first.time <= decision.after_reading <= last.time
        and not is_date_on_other_row(decision, test_board, log_rows)
    }
  }
}

fn why_misfit(decision: Decision, test_board: Board, log_rows: Size) -> Reason? {
  date = decision.after_reading
  if test_board.began is some(first) and first > date { return :log_begins_after }
  last = test_board.time else return :log_ends_before
  if last < date { return :log_ends_before }
  if is_date_on_other_row(decision, test_board, log_rows) { :date_on_other_row } else { none }
}

// There's nothing to compare if the decision was saved without a place, or was made since the log
// was last read from its start.
fn is_date_on_other_row(decision: Decision, test_board: Board, log_rows: Size) -> Bool {
  decision.place is some(before)
    and test_board.places_reached.get(decision.after_reading) is some(now)
    and is_other_row(before, now, log_rows)
}

// Whether the row that had the place `before` can't be the one that has the place `now`.
fn is_other_row(before: Place, now: Place, log_rows: Size) -> Bool {
  // Rows can't be compared once the log has lost or regained its start.
  if not has_same_start(before, now, log_rows) { return false }

  // Mending the damage above a row raises its number, and new damage lowers it.
  mended = max(before.damage - now.damage, 0)
  newly_damaged = max(now.damage - before.damage, 0)
  now.row > before.row + mended or now.row < before.row - newly_damaged
}

// A first row with a new date is taken for the old one if it has the old temperature, and the log
// is no shorter.
fn has_same_start(before: Place, now: Place, log_rows: Size) -> Bool {
  now.first.time == before.first.time
    or (now.first.millicelsius == before.first.millicelsius and log_rows >= before.row)
}
