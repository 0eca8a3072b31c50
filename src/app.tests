import system { FakeDisk }
import tasks
import ./fixtures { log_header, log_of, log_row, log_rows, plan_json, small_plan, time_of_row }
import ./sample { Cause, Outcome, Verdict }

with Fs, Disk, FileInfo, FileControl = FakeDisk.new()

const noon = Moment.epoch() + 12h

fn catch_up(edit state: App) {
  state.poll()
  while state.is_catching_up() { state.poll() }
}

fn reopened() -> App {
  var state = App.open(".")
  catch_up(edit state)
  state
}

fn opened_after(cycles: [Str]) -> App {
  io.save(plan_file, plan_json)
  io.save(log_file, log_of(cycles))
  reopened()
}

test "there are no results until the log has been read" {
  var state = App.new(".", small_plan(), [])
  expect state.hold_up() == "Reading readings.csv: 0%"
  catch_up(edit state)
  expect state.hold_up() == "Waiting for readings.csv."

  io.save(log_file, "time,celsius\n")
  catch_up(edit state)
  expect state.hold_up() == "Can't use readings.csv: it has no column named A1."

  io.save(log_file, log_header)
  catch_up(edit state)
  expect state.hold_up() == "Waiting for the first readings."

  io.append_lines(log_file, log_rows(["...."]))
  catch_up(edit state)
  expect state.hold_up() is none and state.board.counter.completed == 1
}

test "a log that's corrected is counted again from the start" {
  var state = App.new(".", small_plan(), [])
  io.save(log_file, log_of(["....", "x..."]))
  catch_up(edit state)
  io.save(log_file, log_of(["....", "....", "...."]))
  catch_up(edit state)
  expect state.board.counter.completed == 3 and state.board.channels[0].sample.outcome is :running
}

test "a failure can't be passed off as a removal, nor a sound sample's fault dismissed" {
  var state = opened_after(["....", "x..."])
  state.decide(2, :removed_intact, noon)
  (row, action) = each(
    (0, Action.removed_intact),
    (1, Action.fault_dismissed),
    (1, Action.unplugged_intact),
    (2, Action.removed_intact),
    (2, Action.fault_dismissed),
  )
  expect state.decide(row, action, noon) fails Refusal { .. }
}

test "a decision that can't be saved isn't made" {
  var state = opened_after(["...."])
  Fs.free_bytes = 0
  expect state.decide(0, :removed_intact, noon) fails Refusal { .. }
  expect state.board.ages(0, :running) == [1, 1] and reopened().board.ages(0, :running) == [1, 1]
}

test "undoing a removal brings back what happened to the sample since" {
  var state = opened_after(["...."])
  state.decide(0, :removed_intact, noon)
  io.append_lines(log_file, log_rows(["....", "x..."], 1))
  catch_up(edit state)
  state.undo(0, noon)
  catch_up(edit state)
  expect state.board.ages(0, :failed) == [2] and state.last_decision(0) is none
  expect decision_store.read(".").map(decision => decision.undone) == [noon]
}

test "a dismissal covers its bad readings even if a changed plan no longer fails them" {
  var state = opened_after(["....", "x..."])
  state.decide(0, :fault_dismissed, noon)
  io.save(plan_file, plan_json.replace(`"bad_readings_to_fail": 3`, `"bad_readings_to_fail": 7`))
  io.append_lines(log_file, log_rows(["x..."], 2))
  expect reopened().board.ages(0, :running) == [1, 3]

  io.append_lines(log_file, log_row(18, "open,1,1,1"))
  expect reopened().board.ages(0, :failed) == [1]
}

test "a log that ends before a decision gives no results" {
  var state = opened_after(["....", "x...", "x..."])
  state.decide(0, :unplugged_intact, noon)
  state = opened_after(["....", "x..."])
  expect state.hold_up() is some(reason) and reason.contains("ends before a decision")
  expect state.decide(1, :removed_intact, noon) fails Refusal { .. }
}

test "decisions that don't fit stop the start, so that they aren't saved over" {
  var state = opened_after(["...."])
  state.decide(0, :removed_intact, noon)
  saved = io.read_text(decisions_file)
  io.save(
    decisions_file,
    each("", saved.replace("A1", "Z9"), saved.replace("A1", ""), saved.replace("action", "act")),
  )
  expect App.open(".") fails Unreadable { .. }
}

test "a sample can leave the plan once its decisions are undone, and they stay on record" {
  var state = opened_after(["...."])
  state.decide(0, :removed_intact, noon)
  state.undo(0, noon)
  io.save(plan_file, plan_json.replace(`"A1", `, ""))
  state = reopened()
  state.decide(0, :removed_intact, noon)
  expect state.board.ages(0, :removed) == [1]
  expect decision_store.read(".").map(decision => decision.sample) == ["A1", "A2"]
}

fn summary(state: App) -> List<(Text, Int, Int, Moment?)> {
  state.board.channels.map(
    channel => (
      "{channel.sample.outcome}",
      channel.sample.age,
      channel.sample.bad_run,
      channel.ended,
    )
  )
}

type Step = log_row(u8) | decide(Bool, Action) | undo(Bool)

test "a restart always shows what the board showed" (steps: List<Step>) {
  var state = opened_after(["...."]), row = 6
  for step in steps.first_items(60) {
    match step {
      :log_row(bits) => {
        cells = ["1", "open", "open", ""]
        io.append_lines(log_file, log_row(row, "{cells[bits % 4]},{cells[bits / 4 % 4]},1,1"))
        row += 1
      }
      :decide(is_second, action) => state.decide(Int(is_second), action, noon) catch Refusal(_) {}
      :undo(is_second) => if state.last_decision(Int(is_second)) is some(at) {
        state.undo(at, noon)
      }
    }

    catch_up(edit state)
  }

  expect summary(reopened()) == summary(state)
}

// One item in the history of A1 that a model looks back over: what its channel read, or a decision
// that stands.
type Entry<Read> = read(Read) | decided(Action)

// A reading that has been judged, with the cycles that were complete.
type Judged = (Verdict, Int)

type Response = decide(Action) | undo | restart

// Has the board read the log and the technician respond about A1, and keeps the history in step.
fn respond<Read>(edit state: App, edit history: List<Entry<Read>>, response: Response?) {
  catch_up(edit state)
  match response {
    some(:decide(action)) => if state.objection(0, action) is none {
      state.decide(0, action, noon)
      history.push(:decided(action))
    }
    some(:undo) => if history.find_last_where(entry => entry is :decided(_)) is some(at) {
      state.undo(state.last_decision(0) else panic("the model has a decision"), noon)
      _ = history.remove(at)
    }
    some(:restart) => state = App.open(".")
    none => {}
  }

  catch_up(edit state)
}

fn cycles_at_last_good(history: [Entry<Judged>]) -> Int {
  for entry in reverse history {
    if entry is :read((:good, cycles)) { return cycles }
  }

  0
}

// A plain model of a sample's outcome and age, which looks back over its whole history.
fn fate(history: [Entry<Judged>]) -> (Outcome, Int) {
  removal = history.find_where(entry => entry is :decided(:removed_intact | :unplugged_intact))
  if removal is some(at) { return (:removed, cycles_at_last_good(history[..at])) }

  dismissal = history.find_last_where(entry => entry is :decided(:fault_dismissed))
  for at in (dismissal else 0)..history.size - 2 {
    if history[at..at + 3].all(entry => entry is :read((:bad, _))) {
      return (:failed, cycles_at_last_good(history[..at]))
    }
  }

  (:running, cycles_at_last_good(history))
}

// Some rows that all read alike. With none, the cells are blank.
data Stretch { verdict: Verdict?, rows: Rows }
type Rows = Int where 1 <= it <= 9
type Stretches = List<Stretch> where it.size <= 4

// A technician comes by after each few stretches.
type Visits = List<(Stretches, Response)> where it.size <= 10

test "a sample has every cycle that it was seen to survive, and no others" (visits: Visits) {
  // It begins as failed, so that most histories have a failure to set aside.
  var state = opened_after(["....", "x..."]), row = 12
  var history: List<Entry<Judged>> = [:read((:good, 1))]
  history.grow_by(6, :read((:bad, 1)))
  for (stretches, response) in visits {
    for stretch in stretches {
      cell = match stretch.verdict {
        some(:good) => "1"
        some(:bad) => "open"
        none => ""
      }

      for _ in 0..stretch.rows {
        io.append_lines(log_file, log_row(row, "{cell},1,1,1"))
        row += 1
        if stretch.verdict is some(verdict) { history.push(:read((verdict, row / 6))) }
      }
    }

    respond(edit state, edit history, response)
    joint = state.board.channels[0].sample
    expect (joint.outcome, Int(joint.age)) == fate(history)
  }
}

// A cell of the log. In the model, resistances are whole thousandths of an ohm.
table Cell   | text: Str | milliohms: Int? {
  zero       | "0"       | 0
  low        | "1.13"    | 1130
  on_limit   | "1.356"   | 1356
  past_limit | "1.357"   | 1357
  high       | "2"       | 2000
  open       | "open"    | none
  blank      | ""        | none
}

// A cell as it was logged, with its row.
type Logged = (Int, Cell)

data Settings { has_rise: Bool, run: Run, intermittent: (Events, Within)? }
type Run = Int where 1 <= it <= 5
type Events = Int where 2 <= it <= 4
type Within = Int where 1 <= it <= 3

data Modeled { outcome: Outcome, age: Int, failed_by: Cause?, baseline: Int?, recent_events: Int }

// A plain model of the rise and the events, for a `max_ohms` of 1.5 and a rise of 20%. It judges
// the whole history first, and then looks back over it for a failure.
fn modeled(whole: [Entry<Logged>], settings: Settings) -> Modeled {
  removal = whole.find_where(entry => entry is :decided(:removed_intact | :unplugged_intact))
  var baseline: Int? = none, history = List<Entry<Judged>>()
  for entry in whole[..removal else whole.size] {
    match entry {
      :decided(action) => history.push(:decided(action))
      :read((_, :blank)) => {}
      :read((row, cell)) => {
        is_good = cell.milliohms is some(milliohms)
          and milliohms <= 1500
          and not (baseline is some(first) and milliohms * 100 > first * 120)
        history.push(:read((if is_good { :good } else { :bad }, (row + 1) / 6)))
        if settings.has_rise
            and baseline is none
            and is_good
            and cell is not :zero
            and row % 6 == 2 {
          baseline = cell.milliohms
        }
      }
    }
  }

  age = cycles_at_last_good(history)
  sound = Modeled { outcome: :running, age, failed_by: none, baseline, recent_events: 0 }
  if removal is not none { return Modeled { ..sound, outcome: :removed } }

  failed = Modeled { ..sound, outcome: :failed }
  start = history.find_last_where(entry => entry is :decided(_)) else 0
  for end in start + 1..=history.size {
    run = history[start..end].last_items(settings.run)
    if run.count(entry => entry is :read((:bad, _))) == settings.run {
      return Modeled { ..failed, age: cycles_at_last_good(history[..end]), failed_by: :run }
    }

    ages = modeled_events(history[..end], start, settings)
    if settings.intermittent is some((events, _)) and ages.size >= events {
      return Modeled { ..failed, age: ages.min() else panic("it has events"), failed_by: :events }
    }
  }

  Modeled { ..sound, recent_events: modeled_events(history, start, settings).size }
}

// The ages of the recent events, among those that began at `start` or later.
fn modeled_events(history: [Entry<Judged>], start: Int, settings: Settings) -> List<Int> {
  (_, within) = settings.intermittent else return []
  var ages = List<Int>()
  for at in start..history.size {
    if history[at] is :read((:bad, _)) and (at == 0 or history[at - 1] is not :read((:bad, _))) {
      ages.push(cycles_at_last_good(history[..at]))
    }
  }

  ages.filter(age => age >= cycles_at_last_good(history) - within)
}

fn plan_with(settings: Settings) -> Text {
  rise = if settings.has_rise { `, "max_rise_percent": 20` } else { "" }
  intermittent = match settings.intermittent {
    some((events, within)) =>
      `, "intermittent": {"events": ` + "{events}, \"within_cycles\": {within}}"
    none => ""
  }

  plan_json.replace("1.2", "1.5{rise}").replace(": 3,", ": {settings.run}{intermittent},")
}

// A few cells, and then up to two cycles of sound ones.
data Burst { cells: Cells, sound_rows: SoundRows }
type Cells = List<Cell> where 1 <= it.size <= 4
type SoundRows = Int where 0 <= it <= 12
type Bursts = List<(Burst, Response?)> where it.size == 12

test "baselines, events and failures agree with a plain model, with either setting, both or none" (
  settings: Settings,
  bursts: Bursts,
) {
  io.save(plan_file, plan_with(settings))
  io.save(log_file, log_header + log_row(0, ",1,1,1"))
  var state = reopened(), row = 1, history = List<Entry<Logged>>(), first_baseline: F64? = none
  for (burst, response) in bursts {
    for cell in burst.cells + List.filled(burst.sound_rows, Cell.low) {
      io.append_lines(log_file, log_row(row, "{cell.text},1,1,1"))
      history.push(:read((row, cell)))
      row += 1
    }

    respond(edit state, edit history, response)
    (joint, baseline) = (state.board.channels[0].sample, state.board.channels[0].limit.baseline)
    expect modeled(history, settings) == Modeled {
      outcome: joint.outcome,
      age: joint.age,
      failed_by: joint.failed_by,
      baseline: baseline.map(ohms => (ohms * 1000.0).round().to_int() else panic("it's small")),
      recent_events: if joint.is_flickering() { joint.recent_events.size } else { 0 },
    }

    // Not even an undo changes a baseline.
    first_baseline = first_baseline else baseline
    expect baseline == first_baseline
  }
}

test "of boards that decide at the same time in one folder, none loses another's decision" {
  _ = opened_after(["...."])
  boards = List.filled_by(3, row => (row, reopened()))
  confirmed = simulate(only: [], () => tasks.map(boards, ((row, opened)) => {
    var state = copy opened
    state.decide(row, :removed_intact, noon) catch Refusal(_) {}
    state.made
  }))

  expect confirmed.flat_map(made => made) == decision_store.read(".")
  expect decision_store.read(".").size == 1
}

type Damage = extra_cell | cut_short | stray_quote | no_line_break | repeated
type Repair = leave | mend | delete

// A row's text as it was logged, or as it is after a repair.
fn damaged(row: Str, damage: Damage, repair: Repair) -> Text {
  torn = row.first_bytes(27)
  match (damage, repair) {
    (:extra_cell, :leave) => row.replace("\n", ",1\n")
    (:cut_short, :leave) | (:no_line_break, :mend) => "{torn}\n"
    (:stray_quote, :leave) => "{torn}\"\n"
    (:no_line_break, :leave) => torn
    (:repeated, :leave) => row + row
    (:repeated, _) | (_, :mend) => row
    (_, :delete) => ""
  }
}

// The clock is off from one row on, by some half minutes. Every sixth row may be damaged.
data Mishaps { from_row: EarlyRow, half_minutes: HalfMinutes, damage: [(Damage, Repair)?; 4] }
type EarlyRow = Int where 0 <= it <= 12
type HalfMinutes = Int where -12 <= it <= 12

fn log_with(mishaps: Mishaps, offset: Duration, is_repaired: Bool, rows: Int) -> Text {
  var log = Text(log_header)
  for row in 0..rows {
    text = log_row(row, "1,1,1,0.{row}", if row >= mishaps.from_row { offset } else { 0s })
    if row % 6 == 1 and mishaps.damage.get(row / 6) is some(some((damage, repair))) {
      log.add(damaged(text, damage, if is_repaired { repair } else { :leave }))
    } else {
      log.add(text)
    }
  }

  log
}

test "a decision stays at its own row or stops the results, and only a new date stops them" (
  mishaps: Mishaps,
  is_corrected: Bool,
) {
  // A repair can pass for a correction by a few rows, as README.md says, so the clock is further
  // off for each one.
  repairs = mishaps.damage.count(slot => slot is some((_, :mend | :delete)))
  offset = 30s * (mishaps.half_minutes + 6 * repairs * mishaps.half_minutes.sign())

  io.save(plan_file, plan_json)
  io.save(log_file, log_with(mishaps, offset, is_repaired: false, rows: 42))
  var state = reopened()
  state.decide(0, :removed_intact, noon)

  left = if is_corrected { 0s } else { offset }
  io.save(log_file, log_with(mishaps, left, is_repaired: true, rows: 66))
  catch_up(edit state)
  for opened in [state, reopened()] {
    if opened.hold_up() is none {
      own_time = time_of_row(41) + left
      expect opened.board.channels[0].ended is some(ended) and own_time <= ended < own_time + 1m
    } else {
      expect left != offset and opened.misfit()?.at == 0
    }
  }
}

test "a decision still fits if a corrected resistance makes a row a copy of the one before" {
  row = log_row(5, "1,1,1,1")
  start = log_of(["...."])
  io.save(plan_file, plan_json)
  io.save(log_file, start + row.replace(",1\n", ",9\n") + log_rows(["...."], 1))
  var state = reopened()
  state.decide(0, :removed_intact, noon)

  io.save(log_file, start + row + log_rows(["...."], 1))
  state = reopened()
  expect state.hold_up() is none and state.board.ages(0, :removed) == [2]
}
