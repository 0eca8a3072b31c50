// When the board has no results or refuses a key, and the words that it says so in.
part of app

// Why something that a technician asked for wasn't done.
pub data Refusal { reason: Text }

const shut_out = "wrong dates shut out the last rows."
const undo_needs_log = "Nothing can be undone until {log_file} can be read again."

// Why the board doesn't yet stand for the whole test, and so has no results to show.
pub fn App.hold_up(self) -> Text? {
  claim (result is none)
    == (@parser.header_problem() is none
      and @log.is_at_end()
      and @board.time is not none
      and @board.applied == standing(@made)
      and fit.all_fit(@made, @board, @parser.tally.rows))

  if @parser.header_problem() is some(reason) { return "Can't use {log_file}: {reason}." }
  percent = @log.percent_read()
  if percent < 100 { return @log_error else "Reading {log_file}: {percent}%" }
  if @misfit() is some(misfit) { return misfit_wording(@made[misfit.at], misfit.reason) }

  // A decision that was still pending would be a misfit.
  prove @board.pending.is_empty() by {
    if @board.pending.first() is some(next) { prove standing(@made).count_of(next) > 0 }
  }

  if @board.time is none { return "Waiting for the first readings." }
  none
}

fn misfit_wording(decision: Decision, reason: fit.Reason) -> Text {
  about = "decision about {decision.sample}, made at {decision.after_reading}"
  advice = "or if the log is right, press u to undo the decision"
  match reason {
    :log_begins_after => "{log_file} begins after a {about}. Restore the whole log, {advice}."
    :log_ends_before => "{log_file} ends before a {about}. Restore the whole log, {advice}."
    :date_on_other_row => {
      "A {about}, no longer fits: another row of {log_file} now has that date. "
        + "Restore the log, {advice}, and take it again."
    }
  }
}

// Why this can't be done to the sample in this row right now.
pub fn App.objection(self, row: Size, action: Action) -> Text? {
  // Only a running sample can be removed with r, and only a failure can be set aside.
  claim (result is none)
    == (@hold_up() is none
      and @log_error is none
      and @parser.order.rows_behind < 2
      and @board.channels[row].sample.outcome
        == if action is :removed_intact { :running } else { :failed })

  if @hold_up() is some(reason) { return reason }
  if @log_error is not none {
    return "Nothing can be recorded until {log_file} can be read again."
  }

  if @parser.order.is_shut_out() { return "Not recorded: {shut_out}" }

  channel = @board.channels[row]
  match channel.sample.outcome {
    :removed => "{channel.name} has been removed."
    :failed if not action.applies_to_failed => {
      "{channel.name} has failed, so it can't be removed intact. For a false alarm, press d."
    }
    :running if action.applies_to_failed => "{channel.name} has no failure to dismiss."
    :failed | :running => none
  }
}

// Why nothing can be undone right now.
pub fn App.undo_objection(self) -> Text? {
  if @log_error is none { none } else { undo_needs_log }
}

fn not_recorded(error: NotSaved) -> Refusal {
  reason = match error {
    :disk_failed(detail) => detail
    :unreadable(detail) => "can't read {decisions_file}: {detail}. Mend it, and press s."
    :has_unread_decision => "{decisions_file} has a decision that the board hasn't read. Press s."
  }

  Refusal { reason: "Not recorded: {reason}" }
}
