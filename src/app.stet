// The state of the program: an open test, and the decisions that are taken or undone in it. Its
// parts in app/ follow the log, word the refusals and run a save.
import file_changes { Snapshot }
import io
import ./board { Board, is_carried_out }
import ./decision_store { NotSaved, decisions_file }
import ./decisions { Action, Decision, standing }
import ./fit { Misfit }
import ./follower { Follower }
import ./parser { Parser }
import ./plan { Plan }
import ./results

part app/following, app/refusals, app/saving

pub const plan_file = "plan.json"
pub const log_file = "readings.csv"
pub const results_file = "results.csv"

pub type App {
  folder: Path,
  log: Follower,
  // Every decision so far, including those that were undone. None ever changes its position.
  pub readonly made: List<Decision>,
  pub readonly parser: Parser,
  pub readonly board: Board,
  // Why the last attempt to read the log failed.
  pub readonly log_error: Text? = none,
}
  // **The board has every decision that stands,** and no other.
  claim @board.applied + @board.pending == standing(@made) and @board.is_up_to_date()
  // The parser's samples are the board's, in the same order.
  claim @parser.sample_names == @board.plan.listed_samples()
    and @parser.order.latest_time == @board.time

pub data Unreadable { message: LogLine }

pub fn App.open(take folder: Path) -> App {
  claim if succeeds {
    last decision_store.read returned saved and result.made == saved
  }

  claim if succeeds {
    last plan.parse returned parsed and identical(result.board.plan, parsed)
  }

  // With both files read, only a standing decision about an unknown sample stops the start.
  claim if last plan.parse returned parsed and last decision_store.read returned saved {
    succeeds == every decision in saved {
      decision.undone is not none or any name in parsed.listed_samples() { name == decision.sample }
    }
  }

  test_plan = plan.parse(io.read("{folder}/{plan_file}")) catch e {
    fail Unreadable { message: "can't read {plan_file}: {e}" }
  }

  made = decision_store.read(folder) catch e {
    fail Unreadable { message: "can't read {decisions_file}: {e}" }
  }

  names = test_plan.sample_names().map(name => Text(name))
  unplanned =
    made.first_where(decision => decision.undone is none and not names.has(decision.sample))
  if unplanned is some(decision) {
    fail Unreadable {
      message: "{decisions_file} names {decision.sample}, which isn't in {plan_file}",
    }
  }

  App.new(folder, test_plan, made)
}

fn App.new(take folder: Path, take test_plan: Plan, take made: List<Decision>) -> App {
  proved require plan.are_distinct(test_plan.listed_samples())

  App {
    folder,
    log: Follower.new(),
    parser: Parser.new(test_plan.sample_names(), test_plan.cycle.max_gap_seconds),
    board: Board.new(test_plan, made),
    made,
  }
}

pub fn App.decide(edit self, row: Size, action: Action, now: Moment) {
  // **Saved first.** The board changes only once the decision is on the disk.
  claim before Board.apply(_, _) { Snapshot.replace_if_unchanged returned _ }
  claim if fails { identical(self, old self) }

  // **No decision is dated by a stale reading.** The latest attempt to read the log got to its end,
  // and its newest rows aren't shut out.
  claim if succeeds { old @log_error is none and (old @log).is_at_end() }
  claim before decision_store.save(_, _, _) { (old @parser).order.rows_behind < 2 }

  // It's refused only for an objection or a failed save.
  claim succeeds == ((old self).objection(row, action) is none and decision_store.save never failed)

  // **It does what was asked** to the sample in this row, and keeps every earlier decision.
  claim if succeeds {
    @board.time is some(after_reading) and {
      decision = Decision {
        sample: (old @board).channels[row].name,
        action,
        after_reading,
        recorded: now,
        place: (old @board).place,
      }

      @made == old @made + [decision]
        and is_carried_out(decision, (old @board).channels, @board.channels)
    }
  }

  claim before decision_store.save(_, known, _) { known == old @made }
  claim if succeeds { decision_store.is_saved(@made) }

  if @objection(row, action) is some(reason) { fail Refusal { reason } }
  after_reading = @board.time else panic("a board with no hold-up has a reading")
  decision = Decision {
    sample: @board.channels[row].name,
    action,
    after_reading,
    recorded: now,
    place: @board.place,
  }

  made = @made + [decision]
  decision_store.save(@folder, @made, made) catch e { fail not_recorded(e) }
  @made = made
  @board.apply(decision)
}

// The position in `made` of the latest decision that stands for the sample in this row.
pub fn App.last_decision(self, row: Size) -> Size? {
  claim if result is some(at) { @is_last_decision(row, at) } else { not @has_decision(row) }

  name = @board.channels[row].name
  @made.find_last_where(decision => decision.sample == name and decision.undone is none)
}

pub spec fn App.is_last_decision(self, row: Size, at: Size) -> Bool {
  row < @board.channels.size and at < @made.size and {
    name = @board.channels[row].name
    stands_for(@made[at], name) and every later in @made[at + 1..] { not stands_for(later, name) }
  }
}

pub spec fn App.has_decision(self, row: Size) -> Bool {
  any decision in @made { stands_for(decision, @board.channels[row].name) }
}

spec fn stands_for(decision: Decision, name: Text) -> Bool {
  decision.sample == name and decision.undone is none
}

// Takes back the decision at this position in `made`. The log is then read again, so that its
// sample gets the age and the outcome that it would have had.
pub fn App.undo(edit self, at: Size, now: Moment) {
  require at < @made.size and @made[at].undone is none

  claim if fails { identical(self, old self) }

  // **The last results are given up only for a log that can be read.**
  claim before decision_store.save(_, _, _) { Follower.next returned _ }
  claim succeeds == (Follower.next never failed and decision_store.save never failed)

  // **Undo takes back one decision,** as if it were never made.
  claim if succeeds {
    @made == (old @made).with_item_at(at, Decision { ..(old @made)[at], undone: now })
      and standing(@made) == standing((old @made).without(at))
  }

  claim before decision_store.save(_, known, _) { known == old @made }
  claim if succeeds { decision_store.is_saved(@made) }

  var made = @made
  made[at].undone = now
  proof decisions.undone_is_ignored(@made, at, now)

  // The log may have gone since it was last polled.
  var fresh = App.new(@folder, @board.plan, made)
  fresh.poll()
  if fresh.undo_objection() is some(reason) { fail Refusal { reason } }
  decision_store.save(@folder, @made, made) catch e { fail not_recorded(e) }
  self = fresh
}

// **A restart shows the same results.** They depend only on the plan, the readings and the
// decisions that stand, and not on when those were made or whether others were undone.
pub proof fn boards_agree(live: App, restarted: App) {
  require identical(live.board.plan, restarted.board.plan)
  require identical(live.board.readings, restarted.board.readings)
  require standing(live.made) == standing(restarted.made)

  claim live.board.counter.completed == restarted.board.counter.completed
  claim live.board.pending == restarted.board.pending
  claim live.board.channels.size == restarted.board.channels.size
  claim every row, channel in live.board.channels {
    other = restarted.board.channels[row]
    channel.name == other.name
      and channel.design == other.design
      and identical(channel.fate(), other.fate())
  }

  prove every row, channel in live.board.channels {
    channel.design == restarted.board.channels[row].design
  } by {
    spec other = restarted.board.channels[row]
    prove channel.name == other.name
    if channel.design != other.design {
      plan.has_one_design(
        live.board.plan.designs,
        min(channel.design, other.design),
        max(channel.design, other.design),
        channel.name,
      )
    }
  }
}
