// The state of the program, and its dealings with the test's folder.
import file_changes { Snapshot }
import io
import ./board { Board, is_carried_out }
import ./decision_store { NotSaved, decisions_file }
import ./decisions { Action, Decision, standing }
import ./fit { Misfit }
import ./follower { Follower }
import ./parser { Parser }
import ./plan { Plan }
import ./results

pub const plan_file = "plan.json"
pub const log_file = "readings.csv"
pub const results_file = "results.csv"

const shut_out = "wrong dates shut out the last rows."
const undo_needs_log = "Nothing can be undone until {log_file} can be read again."

pub type App {
  folder: Path,
  log: Follower,
  // Every decision so far, including those that were undone. None ever changes its position.
  pub readonly made: List<Decision>,
  pub readonly parser: Parser,
  pub readonly board: Board,
  // Why the last attempt to read the log failed.
  pub readonly log_error: Text? = none,
}
  // **The board has every decision that stands,** and no other.
  claim @board.applied + @board.pending == standing(@made) and @board.is_up_to_date()
  // The parser's samples are the board's, in the same order.
  claim @parser.sample_names == @board.plan.listed_samples()
    and @parser.order.latest_time == @board.time

// A second start on the test's folder, which a save is waiting for. Only `App.save` makes one.
pub type Restart { test: App }

pub data Unreadable { message: LogLine }

// Why something that a technician asked for wasn't done.
pub data Refusal { reason: Text }

pub fn App.open(take folder: Path) -> App {
  claim if succeeds {
    last decision_store.read returned saved and result.made == saved
  }

  claim if succeeds {
    last plan.parse returned parsed and identical(result.board.plan, parsed)
  }

  // With both files read, only a standing decision about an unknown sample stops the start.
  claim if last plan.parse returned parsed and last decision_store.read returned saved {
    succeeds == every decision in saved {
      decision.undone is not none or any name in parsed.listed_samples() { name == decision.sample }
    }
  }

  test_plan = plan.parse(io.read("{folder}/{plan_file}")) catch e {
    fail Unreadable { message: "can't read {plan_file}: {e}" }
  }

  made = decision_store.read(folder) catch e {
    fail Unreadable { message: "can't read {decisions_file}: {e}" }
  }

  names = test_plan.sample_names().map(name => Text(name))
  unplanned =
    made.first_where(decision => decision.undone is none and not names.has(decision.sample))
  if unplanned is some(decision) {
    fail Unreadable {
      message: "{decisions_file} names {decision.sample}, which isn't in {plan_file}",
    }
  }

  App.new(folder, test_plan, made)
}

fn App.new(take folder: Path, take test_plan: Plan, take made: List<Decision>) -> App {
  proved require plan.are_distinct(test_plan.listed_samples())

  App {
    folder,
    log: Follower.new(),
    parser: Parser.new(test_plan.sample_names(), test_plan.cycle.max_gap_seconds),
    board: Board.new(test_plan, made),
    made,
  }
}

// Takes in the next piece of the log. A strict poll misses no edit, but may have to go over it all.
pub fn App.poll(edit self, is_strict: Bool = false) {
  claim @made == old @made and identical(@board.plan, old @board.plan)
  claim (@log_error is none) == Follower.next returned _
  claim (@log_error is not none) == Follower.next failed _

  // **Every reading reaches the board,** once and in order.
  claim every Parser.add(_, _) returned parsed {
    identical(@board.readings, old @board.readings + parsed.map(row => row.reading))
  }

  // While rows are shut out, a correction is what the board is waiting for.
  update = @log.next("{@folder}/{log_file}", is_strict or @parser.order.is_shut_out()) catch e {
    @log_error = if e.reason is :missing { "Waiting for {log_file}." } else { "Can't read {e}." }
    return
  }

  @log_error = none
  match update {
    :piece(bytes) => {
      parsed = @parser.add(bytes)
      for at, row in parsed {
        invariant identical(
          @board.readings,
          old @board.readings + parsed[..at].map(earlier => earlier.reading),
        )
        invariant @board.time == if at > 0 { parsed[at - 1].reading.time } else { old @board.time }

        @board.add(row.reading, row.place)
      }
    }
    :rewritten => self = App.new(@folder, @board.plan, @made)
  }
}

// Whether there's more of the log to read right now.
pub fn App.is_catching_up(self) -> Bool { @log_error is none and @log.percent_read() < 100 }

// Whether every row of the log has been read, so that what it lacks can be told.
pub fn App.has_read_log(self) -> Bool {
  @parser.header_problem() is none and @log.percent_read() == 100
}

// Why the board doesn't yet stand for the whole test, and so has no results to show.
pub fn App.hold_up(self) -> Text? {
  claim (result is none)
    == (@parser.header_problem() is none
      and @log.is_at_end()
      and @board.time is not none
      and @board.applied == standing(@made)
      and fit.all_fit(@made, @board, @parser.tally.rows))

  if @parser.header_problem() is some(reason) { return "Can't use {log_file}: {reason}." }
  percent = @log.percent_read()
  if percent < 100 { return @log_error else "Reading {log_file}: {percent}%" }
  if @misfit() is some(misfit) { return misfit_wording(@made[misfit.at], misfit.reason) }

  // A decision that was still pending would be a misfit.
  prove @board.pending.is_empty() by {
    if @board.pending.first() is some(next) { prove standing(@made).count_of(next) > 0 }
  }

  if @board.time is none { return "Waiting for the first readings." }
  none
}

fn misfit_wording(decision: Decision, reason: fit.Reason) -> Text {
  about = "decision about {decision.sample}, made at {decision.after_reading}"
  advice = "or if the log is right, press u to undo the decision"
  match reason {
    :log_begins_after => "{log_file} begins after a {about}. Restore the whole log, {advice}."
    :log_ends_before => "{log_file} ends before a {about}. Restore the whole log, {advice}."
    :date_on_other_row => {
      "A {about}, no longer fits: another row of {log_file} now has that date. "
        + "Restore the log, {advice}, and take it again."
    }
  }
}

// Why this can't be done to the sample in this row right now.
pub fn App.objection(self, row: Size, action: Action) -> Text? {
  // Only a running sample can be removed with r, and only a failure can be set aside.
  claim (result is none)
    == (@hold_up() is none
      and @log_error is none
      and @parser.order.rows_behind < 2
      and @board.channels[row].sample.outcome
        == if action is :removed_intact { :running } else { :failed })

  if @hold_up() is some(reason) { return reason }
  if @log_error is not none {
    return "Nothing can be recorded until {log_file} can be read again."
  }

  if @parser.order.is_shut_out() { return "Not recorded: {shut_out}" }

  channel = @board.channels[row]
  match channel.sample.outcome {
    :removed => "{channel.name} has been removed."
    :failed if not action.applies_to_failed => {
      "{channel.name} has failed, so it can't be removed intact. For a false alarm, press d."
    }
    :running if action.applies_to_failed => "{channel.name} has no failure to dismiss."
    :failed | :running => none
  }
}

fn not_recorded(error: NotSaved) -> Refusal {
  reason = match error {
    :disk_failed(detail) => detail
    :unreadable(detail) => "can't read {decisions_file}: {detail}. Mend it, and press s."
    :has_unread_decision => "{decisions_file} has a decision that the board hasn't read. Press s."
  }

  Refusal { reason: "Not recorded: {reason}" }
}

pub fn App.decide(edit self, row: Size, action: Action, now: Moment) {
  // **Saved first.** The board changes only once the decision is on the disk.
  claim before Board.apply(_, _) { Snapshot.replace_if_unchanged returned _ }
  claim if fails { identical(self, old self) }

  // **No decision is dated by a stale reading.** The latest attempt to read the log got to its end,
  // and its newest rows aren't shut out.
  claim if succeeds { old @log_error is none and (old @log).is_at_end() }
  claim before decision_store.save(_, _, _) { (old @parser).order.rows_behind < 2 }

  // It's refused only for an objection or a failed save.
  claim succeeds == ((old self).objection(row, action) is none and decision_store.save never failed)

  // **It does what was asked** to the sample in this row, and keeps every earlier decision.
  claim if succeeds {
    @board.time is some(after_reading) and {
      decision = Decision {
        sample: (old @board).channels[row].name,
        action,
        after_reading,
        recorded: now,
        place: (old @board).place,
      }

      @made == old @made + [decision]
        and is_carried_out(decision, (old @board).channels, @board.channels)
    }
  }

  claim before decision_store.save(_, known, _) { known == old @made }
  claim if succeeds { decision_store.is_saved(@made) }

  if @objection(row, action) is some(reason) { fail Refusal { reason } }
  after_reading = @board.time else panic("a board with no hold-up has a reading")
  decision = Decision {
    sample: @board.channels[row].name,
    action,
    after_reading,
    recorded: now,
    place: @board.place,
  }

  made = @made + [decision]
  decision_store.save(@folder, @made, made) catch e { fail not_recorded(e) }
  @made = made
  @board.apply(decision)
}

// The position in `made` of the latest decision that stands for the sample in this row.
pub fn App.last_decision(self, row: Size) -> Size? {
  claim if result is some(at) { @is_last_decision(row, at) } else { not @has_decision(row) }

  name = @board.channels[row].name
  @made.find_last_where(decision => decision.sample == name and decision.undone is none)
}

pub spec fn App.is_last_decision(self, row: Size, at: Size) -> Bool {
  row < @board.channels.size and at < @made.size and {
    name = @board.channels[row].name
    stands_for(@made[at], name) and every later in @made[at + 1..] { not stands_for(later, name) }
  }
}

pub spec fn App.has_decision(self, row: Size) -> Bool {
  any decision in @made { stands_for(decision, @board.channels[row].name) }
}

// A standing decision that doesn't fit the log, once that's read.
pub fn App.misfit(self) -> Misfit? {
  if not @has_read_log() { return none }
  fit.last_misfit(@made, @board, @parser.tally.rows)
}

// Why nothing can be undone right now.
pub fn App.undo_objection(self) -> Text? {
  if @log_error is none { none } else { undo_needs_log }
}

// Takes back the decision at this position in `made`. The log is then read again, so that its
// sample gets the age and the outcome that it would have had.
pub fn App.undo(edit self, at: Size, now: Moment) {
  require at < @made.size and @made[at].undone is none

  claim if fails { identical(self, old self) }

  // **The last results are given up only for a log that can be read.**
  claim before decision_store.save(_, _, _) { Follower.next returned _ }
  claim succeeds == (Follower.next never failed and decision_store.save never failed)

  // **Undo takes back one decision,** as if it were never made.
  claim if succeeds {
    @made == (old @made).with_item_at(at, Decision { ..(old @made)[at], undone: now })
      and standing(@made) == standing((old @made).without(at))
  }

  claim before decision_store.save(_, known, _) { known == old @made }
  claim if succeeds { decision_store.is_saved(@made) }

  var made = @made
  made[at].undone = now
  proof decisions.undone_is_ignored(@made, at, now)

  // The log may have gone since it was last polled.
  var fresh = App.new(@folder, @board.plan, made)
  fresh.poll()
  if fresh.undo_objection() is some(reason) { fail Refusal { reason } }
  decision_store.save(@folder, @made, made) catch e { fail not_recorded(e) }
  self = fresh
}

// Takes one step of a save, and returns what the next step needs, or none once the table is saved.
// The files may have changed in any way, so the test is opened again, and that takes this board's
// place. Until then this board is kept as it is, in case the log turns out to be unreadable.
pub fn App.save(edit self, take restart: Restart?) -> Restart? {
  // **No stale table is saved.** Unless the log can't be read, it's that of the second start, which
  // has the plan and the decisions that the folder has now.
  claim before App.save_results(saved) {
    Follower.next failed _
      or (last App.open returned opened
        and saved.board.plan == opened.board.plan
        and saved.made == opened.made
        and any App.poll(fresh) returned _ { identical(saved, fresh) })
  }

  // The second start begins from nothing, and is only ever carried on from one step to the next.
  claim before App.poll(polled) {
    App.open failed _
      or (last App.open returned opened and identical(polled, opened))
      or (old restart is some(earlier) and identical(polled, earlier.test))
  }

  claim if succeeds and result is some(next) {
    App.open returned _ and any App.poll(polled) returned _ { identical(next.test, polled) }
  }

  claim (succeeds and result is none) == App.save_results returned _

  opened = App.open(@folder) catch unreadable {
    @poll()
    if @log_error is none { fail Refusal { reason: "Not saved: {unreadable.message}" } }
    @save_results()
    return none
  }

  var fresh = match take restart {
    some(Restart { test }) if test.board.plan == opened.board.plan and test.made == opened.made =>
      test
    else => opened
  }

  fresh.poll(is_strict: true)
  if fresh.is_catching_up() { return Restart { test: fresh } }
  if fresh.log_error is none { self = fresh } else { @log_error = fresh.log_error }
  @save_results()
  none
}

pub fn Restart.percent_read(self) -> Int { @test.log.percent_read() }

fn App.save_results(self) {
  claim never uses files except [io.save]
  claim before io.save(path, _) { path == results_path(@folder) }

  // Only a board that stands for the whole test is saved.
  claim before io.save(_, saved) {
    @hold_up() is none
      and @parser.order.rows_behind < 2
      and last results.to_csv(shown) returned text
      and identical(shown, @board)
      and saved == text.bytes
  }

  claim succeeds == (@hold_up() is none and @parser.order.rows_behind < 2 and io.save returned _)

  if @hold_up() is some(reason) { fail Refusal { reason } }
  if @parser.order.is_shut_out() { fail Refusal { reason: "Not saved: {shut_out}" } }

  io.save(results_path(@folder), results.to_csv(@board)) catch e {
    fail Refusal { reason: "Not saved: {e}" }
  }
}

spec fn stands_for(decision: Decision, name: Text) -> Bool {
  decision.sample == name and decision.undone is none
}

fn results_path(folder: Path) -> Path { "{folder}/{results_file}" }

// **A restart shows the same results.** They depend only on the plan, the readings and the
// decisions that stand, and not on when those were made or whether others were undone.
pub proof fn boards_agree(live: App, restarted: App) {
  require identical(live.board.plan, restarted.board.plan)
  require identical(live.board.readings, restarted.board.readings)
  require standing(live.made) == standing(restarted.made)

  claim live.board.counter.completed == restarted.board.counter.completed
  claim live.board.pending == restarted.board.pending
  claim live.board.channels.size == restarted.board.channels.size
  claim every row, channel in live.board.channels {
    other = restarted.board.channels[row]
    channel.name == other.name
      and channel.design == other.design
      and identical(channel.fate(), other.fate())
  }

  prove every row, channel in live.board.channels {
    channel.design == restarted.board.channels[row].design
  } by {
    spec other = restarted.board.channels[row]
    prove channel.name == other.name
    if channel.design != other.design {
      plan.has_one_design(
        live.board.plan.designs,
        min(channel.design, other.design),
        max(channel.design, other.design),
        channel.name,
      )
    }
  }
}
