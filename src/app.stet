// The state of the program, and its dealings with the test's folder.
import ./board { Board }
import ./follower { Follower }
import ./plan { Plan }
import ./readings { Parser }

pub const plan_file = "plan.json"
pub const log_file = "readings.csv"

pub type App {
  folder: Path,
  log: Follower,
  pub readonly parser: Parser,
  pub readonly board: Board,
  // Why the last attempt to read the log failed.
  pub readonly log_error: Text? = none,
}

pub fn App.new(take folder: Path, take test_plan: Plan) -> App {
  App {
    folder,
    log: Follower.new(),
    parser: Parser.new(test_plan.sample_names(), test_plan.cycle.max_gap_seconds),
    board: Board.new(test_plan, []),
  }
}

// Takes in the next piece of the log.
pub fn App.poll(edit self) {
  update = @log.next("{@folder}/{log_file}") catch e {
    @log_error = if e.reason is :missing { "Waiting for {log_file}." } else { "Can't read {e}." }
    return
  }

  @log_error = none
  match update {
    :piece(bytes) => for reading in @parser.add(bytes) { @board.add(reading) }
    :rewritten => @start_over()
  }
}

// Whether there's more of the log to read right now.
pub fn App.is_catching_up(self) -> Bool { @log_error is none and @log.percent_read() < 100 }

// Why the board doesn't yet stand for the whole test, and so has no results to show.
pub fn App.hold_up(self) -> Text? {
  if @parser.header_problem() is some(reason) { return "Can't use {log_file}: {reason}." }
  percent = @log.percent_read()
  if percent < 100 { return @log_error else "Reading {log_file}: {percent}%" }
  if @board.time is none { return "Waiting for the first readings." }
  none
}

fn App.start_over(edit self) { self = App.new(@folder, @board.plan) }
