import ./fixtures { rows_of, small_plan, time_of_row }

// The board only hands a place on, so one will do for every reading that's written out here.
const any_place = Place {
  first: places.FirstRow { time: Moment.epoch(), millicelsius: none },
  row: 1,
  damage: 0,
}

fn decided(name: Str, action: decisions.Action, row: Int) -> Decision {
  Decision { sample: name, action, after_reading: time_of_row(row), recorded: Moment.epoch() }
}

fn after(cycle_marks: [Str], made: [Decision] = []) -> Board {
  var board = Board.new(small_plan(), made)
  for row in rows_of(cycle_marks) { board.add(row.reading, row.place) }
  board
}

test "each design gets the lives of its own samples" {
  board = after(["....", "....", "x...", "x.. ", "x.x "])
  expect board.counter.completed == 5
  expect board.lives(0) == [Life { age: 2, has_failed: true }, Life { age: 5, has_failed: false }]
  expect board.lives(1) == [Life { age: 4, has_failed: true }, Life { age: 3, has_failed: false }]
  expect board.channels[0].ended == time_of_row(14)
}

test "a reading is bad only above the limit of its own design" {
  var board = Board.new(small_plan(), [])
  resistances: List<Resistance?> = [:ohms(1.2), :ohms(1.21), :ohms(2.4), :ohms(2.41)]
  board.add(Reading { time: time_of_row(0), celsius: none, resistances }, any_place)
  expect board.channels.map(channel => channel.sample.bad_run) == [0, 1, 0, 1]
}

test "without temperatures, failures are still found but no cycle counts" {
  var board = Board.new(small_plan(), [])
  for row in rows_of(["....", "x..."]) {
    board.add(Reading { ..row.reading, celsius: none }, row.place)
  }

  expect board.lives(0) == [Life { age: 0, has_failed: true }, Life { age: 0, has_failed: false }]
}

test "a removal takes effect just after its reading" {
  board = after(["....", "....", "x...", "x..."], [decided("A1", :removed_intact, 5)])
  expect board.lives(0) == [Life { age: 1, has_failed: false }, Life { age: 4, has_failed: false }]
}

test "a dismissal covers only the bad readings before it" {
  marks = ["....", "x...", "...."]
  expect after(marks, [decided("A1", :fault_dismissed, 9)]).ages(0, :running) == [3, 3]
  expect after(marks, [decided("A1", :fault_dismissed, 8)]).ages(0, :failed) == [1]
}

test "a removal that overrides a failure, as after a change of limits, keeps the cycles since" {
  board = after(["....", "x...", "....", "...."], [decided("A1", :removed_intact, 17)])
  expect board.ages(0, :removed) == [3]
}

test "a decision that was undone does nothing" {
  undone = Decision { ..decided("A1", :removed_intact, 5), undone: Moment.epoch() }
  expect after(["....", "x..."], [undone]).ages(0, :failed) == [1]
}

test "decisions apply in order of time, even without their own readings" {
  between_rows = Decision {
    ..decided("A1", :removed_intact, 0),
    after_reading: time_of_row(5) + 1s,
  }

  board = after(["....", "...."], [decided("A2", :removed_intact, 99), between_rows])
  expect board.ages(0, :removed) == [1] and board.pending.size == 1
}

// A1's baseline and bad run, if it may rise by 10%. Each row is a temperature and A1's reading.
fn after_rise(rows: [(Celsius?, Resistance?)], made: [Decision] = []) -> (F64?, Int) {
  var rising = small_plan()
  rising.designs[0].max_rise_percent = 10
  var board = Board.new(rising, made)
  for row, (celsius, resistance) in rows {
    resistances: List<Resistance?> = [resistance, none, none, none]
    board.add(Reading { time: time_of_row(row), celsius, resistances }, any_place)
  }

  (board.channels[0].limit.baseline, board.channels[0].sample.bad_run)
}

const warming: List<(Celsius?, Resistance?)> = [(125.0, :ohms(1.2)), (125.0, :ohms(1.2))]

test "a baseline judges the rows after it, at any temperature, and none before" {
  expect after_rise(warming + [(125.0, :ohms(1.0))]) == (1.0, 0)
  expect after_rise(warming + [(125.0, :ohms(1.0)), (-40.0, :ohms(1.11))]) == (1.0, 1)
}

test "a bad reading isn't a baseline, and nor is one on a row with no temperature" {
  expect after_rise(warming + [(125.0, :ohms(1.3))]) == (none, 1)
  expect after_rise(warming + [(125.0, none), (none, :ohms(1.0))]) == (none, 0)
}

test "a sample that's removed at its first soaked row has its baseline, but not one row sooner" {
  rows = warming + [(125.0, :ohms(1.0))]
  expect after_rise(rows, [decided("A1", :removed_intact, 2)]) == (1.0, 0)
  expect after_rise(rows, [decided("A1", :removed_intact, 1)]) == (none, 0)
}
