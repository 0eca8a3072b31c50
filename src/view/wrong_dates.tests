// Wrong dates that shut out the log's newest rows.
import io
import system { FakeDisk }
import ../app
import ../decision_store { decisions_file }
import ../decisions
import ../fixtures { log_header, log_of, log_rows, plan_json, time_of_row }
import ../lot { plain_lot }
import ../styles
import ../view { Bench, decisions_on_disk, down, up, write_in_place }

with Fs, Disk, FileInfo, FileControl = FakeDisk.new()

// Two rows are dated 2037, which is 3,653 days ahead.
const misdated_lot = plain_lot.with_clock_off(24h * 3653, from: 302, to: 303)

test "nothing is saved or removed behind two rows with a wrong year, until they're corrected" {
  var bench = Bench.open(misdated_lot.plan(), misdated_lot.log())
  screen = bench.press("sry")
  expect not io.exists(app.results_file) and not io.exists(decisions_file)
  expect screen.contains("10 cycles") and screen.contains("1 SnPb 2 0 0 100.0% -")
  expect screen.contains("line 303, dated 2037-01-01 05:01")
    and screen.contains("Correct the dates")

  write_in_place(app.log_file, plain_lot.log())
  bench.outlast_notice()
  corrected = bench.settle()
  expect not corrected.contains("dates") and not corrected.contains("gap")
  expect bench.save().ages == ["100 running", "100 running", "100 running"]
}

test "the refusal ends by itself when the dates are corrected in place along with new rows" {
  var bench = Bench.open(misdated_lot.plan(), misdated_lot.log())
  write_in_place(app.log_file, plain_lot.log(to: 3031))
  expect not bench.settle().contains("Correct the dates")
  expect bench.press("r").contains("Was it removed intact, after 101 cycles?")
}

test "the last results of a missing log aren't saved if its rows were shut out" {
  var bench = Bench.open(misdated_lot.plan(), misdated_lot.log())
  io.remove(app.log_file)
  _ = bench.wait()
  expect bench.press("s").contains("Not saved: wrong dates") and not io.exists(app.results_file)
}

test "a clock that's set back stops s from its second row until it has caught up" {
  (last_line, cycles) =
    each((302, some(10)), (303, none), (330, none), (361, none), (362, some(10)), (3001, some(98)))
  lot = plain_lot.with_clock_off(-1h, from: 302)
  var bench = Bench.open(lot.plan(), lot.log(to: last_line))
  screen = bench.press("s")
  expect io.exists(app.results_file) == (cycles is not none) and not screen.contains("gap")
  expect screen.contains("line 301, dated 2027-01-01 04:59") == (cycles is none)
  if cycles is some(age) { expect bench.save().ages == List.filled(3, "{age} running") }
}

test "while rows are shut out, an open question is refused too, and u still works" {
  var bench = Bench.open(plan_json, log_of(["....", "x..."]))
  _ = bench.press("{down}ry{up}d")
  _ = bench.log(log_rows(["...."]))
  expect bench.press(each("y", "i")).contains("Not recorded: wrong dates")
  expect bench.press("{down}uy").contains("Undid the removal of A2.")
  expect bench.settle().contains("1 Lead 1 1 0") and decisions_on_disk().size == 1
}

// What the logger writes next. `repeat` has the latest reading's time, and `early` is before it.
// `leap` is two rows a year ahead, which stand, and `stray` is one row that nothing bears out.
type Entry = repeat | early | on_time | leap | stray | damaged | headings
type Entries = List<Entry> where it.size == 20

test "s and decisions are refused just while the log's last two rows are shut out" (
  entries: Entries,
) {
  // A1 has failed, and A2 is running.
  var bench = Bench.open(plan_json, log_of(["....", "x..."]))
  var latest = time_of_row(11), latest_line = 13, line = 13, were_left_out = [false, false]
  for entry in entries {
    moments: List<Moment> = match entry {
      :repeat => [latest]
      :early => [latest - 1h]
      :on_time => [latest + 1m]
      :leap => [latest + 9000h, latest + 9000h + 1m]
      :stray => [Moment.epoch() + 900_000h]
      :damaged | :headings => []
    }

    if entry is :damaged { _ = bench.log("{latest + 1m},20,1\n") }
    if entry is :headings { _ = bench.log(log_header) }
    for moment in moments {
      _ = bench.log("{moment},20,1,1,1,1\n")
      were_left_out = [were_left_out[1], entry is :repeat | :early]
    }

    line += max(moments.size, 1)
    if entry is :on_time | :leap { (latest, latest_line) = (moments[moments.size - 1], line) }

    is_shut_out = were_left_out == [true, true]
    io.remove(app.results_file)
    screen = bench.press("s")
    expect io.exists(app.results_file) == not is_shut_out and screen.contains("Median")
    expect screen.contains("line {latest_line}, dated {styles.timestamp(latest)}") == is_shut_out
    for action in decisions.Action.all {
      row = if action.applies_to_failed { 0 } else { 1 }
      expect (bench.state.objection(row, action) is not none) == is_shut_out
    }
  }
}
