// The screen and results.csv against a plain model, which shares no code with the program.
import csv
import io
import system { FakeDisk }
import ../app
import ../fixtures { log_rows, plan_json }
import ../view { Bench, down, up }

with Fs, Disk, FileInfo, FileControl = FakeDisk.new()

// A plain model of a sample. Its history has a mark for each cycle, as in `log_rows`, and a d or an
// r for each dismissal or removal that stands.
data Modeled { outcome: Text, age: Int }

fn survived(history: Str) -> Int {
  last_good = history.find_last('.') else return 0
  history[..=last_good].bytes.count(mark => mark != 'd')
}

fn modeled(history: Str) -> Modeled {
  if history.find('r') is some(at) {
    return Modeled { outcome: "removed", age: survived(history[..at]) }
  }

  dismissal = history.find_last('d') else 0
  if history[dismissal..].find('x') is some(at) {
    return Modeled { outcome: "failed", age: survived(history[..dismissal + at]) }
  }

  Modeled { outcome: "running", age: survived(history) }
}

fn without_last_decision(history: Str) -> Text {
  at = history.bytes.find_last_where(mark => mark is 'd' | 'r') else panic("it has a decision")
  history[..at] + history[at + 1..]
}

// A design's line under the curves, by the textbook.
fn modeled_figures(samples: [Modeled]) -> Text {
  var survivors = 1, total = 1, median = "-"
  for age in 0..=(samples.map(sample => sample.age).max() else 0) {
    at_risk = samples.count(sample => sample.age >= age)
    survivors *= at_risk - samples.count(sample => sample == Modeled { outcome: "failed", age })
    total *= at_risk
    if median == "-" and 2 * survivors <= total { median = "{age}" }
  }

  counts = ["running", "failed", "removed"].map(
    outcome => "{samples.count(sample => sample.outcome == outcome)}"
  )
  "{counts.join(" ")} {(100.0 * F64(survivors) / F64(total)).to_fixed(1)}% {median}"
}

const six_names: List<Text> = ["A1", "A2", "A3", "B1", "B2", "B3"]

// The screen and results.csv both have to show what the model does.
fn Bench.expect_results(edit self, histories: [Text]) {
  screen = @press("s")
  saved = csv.rows(io.read_text(app.results_file), ',')
  samples = histories.map(history => modeled(history))
  expect saved.size == samples.size + 1
  for row, sample in samples {
    (name, design) = (six_names[row], if row < 3 { "Lead" } else { "Tin" })
    has_failed = sample.outcome == "failed"
    expect saved[row + 1][..5].join(" ")
      == "{name} {design} {sample.age} {sample.outcome} {Int(has_failed)}"

    line = screen.lines().first_where(line => line.contains("{name} {design} "))
      else panic("it has a row")
    state = if has_failed { "FAILED" } else { sample.outcome }
    expect line.replace("no data", "running").contains(" {sample.age} {state}")
  }

  expect screen.contains("1 Lead {modeled_figures(samples[..3])}")
  expect screen.contains("2 Tin {modeled_figures(samples[3..])}")
}

type Row = Size where it < 6
type Key = remove | dismiss | unplug | undo
type Happening = cycle(open: Row?, blank: Row?) | key(Row, Key) | restart
type Happenings = List<Happening> where it.size <= 12

test "the screen and results.csv agree with a plain model, through any keys and restarts" (
  happenings: Happenings,
) {
  // Two samples begin as failed, and the columns aren't in the plan's order.
  var bench = Bench.open(
    plan_json.replace(`"A2"`, `"A2", "A3"`).replace(`"B2"`, `"B2", "B3"`),
    "time,celsius,B3,B2,B1,A3,A2,A1\n" + log_rows(["......", "..x..x"]),
  )
  var histories: List<Text> = [".x", "..", "..", ".x", "..", ".."]
  var cycles = 2
  for happening in happenings {
    match happening {
      :cycle(open, blank) => {
        marks =
          List.filled_by(6, row => if open == row { "x" } else if blank == row { " " } else { "." })
        for row, mark in marks { histories[row].add(mark) }
        _ = bench.log(log_rows([marks.reversed().join("")], cycles))
        cycles += 1
      }
      :key(row, key) => {
        edit history = histories[row]
        outcome = modeled(history).outcome
        (keys, is_allowed) = match key {
          :remove => ("ry", outcome == "running")
          :dismiss => ("dy", outcome == "failed")
          :unplug => ("di", outcome == "failed")
          :undo => ("uy", history.has('d') or history.has('r'))
        }

        _ = bench.press(up.repeat(5) + down.repeat(row) + keys)
        _ = bench.wait()
        if is_allowed {
          history = match key {
            :remove | :unplug => "{history}r"
            :dismiss => "{history}d"
            :undo => without_last_decision(history)
          }
        }
      }
      :restart => bench = Bench.start()
    }

    bench.expect_results(histories)
  }
}
