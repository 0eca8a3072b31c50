// The table of each sample's age and outcome.
import csv
import ./board { Board, Channel }
import ./plan { Plan }

// `failed` is 1 or 0, as statistics programs expect of an event.
const headings: List<Text> = [
  "sample", "design", "age_cycles", "outcome", "failed", "ended", "faults_dismissed",
  "baseline_ohms", "failed_by",
]

pub fn to_csv(test_board: Board) -> Text {
  claim rows_of.calls.size == 1
    and last rows_of(given) returned rows
    and identical(given, test_board)
    and csv.Writer.write_row.calls.size == rows.size
  claim before csv.Writer.write_row(_, cells) {
    last rows_of returned rows and rows.get(csv.Writer.write_row.calls.size) == cells
  }

  var writer = csv.Writer.for_people(',', [:words, :words])
  for row in rows_of(test_board) { writer.write_row(row) }

  // Excel needs a byte-order mark to read accents, but it trips up some other programs.
  text = writer.take_text()
  if text.is_ascii() { text } else { "\u{feff}{text}" }
}

fn rows_of(test_board: Board) -> List<List<Text>> {
  // **The table agrees with the board.** It has a row for each sample, and nothing else.
  claim result.size == test_board.channels.size + 1 and result[0] == headings
  claim every row, channel in test_board.channels {
    describes(result[row + 1], channel, test_board.plan)
  }

  var rows: List<List<Text>> = [headings]
  for channel in test_board.channels {
    rows.push([
      channel.name,
      test_board.plan.designs[channel.design].name,
      "{channel.sample.age}",
      channel.sample.outcome.name,
      if channel.sample.outcome is :failed { "1" } else { "0" },
      if channel.ended is some(moment) { "{moment}" } else { "" },
      "{channel.sample.faults_dismissed}",
      if channel.limit.baseline is some(ohms) { "{ohms}" } else { "" },
      if channel.sample.failed_by is some(cause) { cause.name } else { "" },
    ])
  }

  rows
}

spec fn describes(cells: [Text], channel: Channel, test_plan: Plan) -> Bool {
  [name, design_name, age, outcome, failed, ended, faults_dismissed, baseline, failed_by] =
    cells else return false
  name == channel.name
    and (any design in test_plan.designs {
      design.name == design_name and design.samples.has(channel.name)
    })
    and parsed_int(age) == channel.sample.age
    and parsed_int(faults_dismissed) == channel.sample.faults_dismissed
    and (if channel.limit.baseline is some(ohms) { baseline == "{ohms}" } else { baseline == "" })
    and match channel.sample.failed_by {
      some(:run) => failed_by == "run"
      some(:events) => failed_by == "events"
      none => failed_by == ""
    }
    and match channel.sample.outcome {
      :running => outcome == "running" and failed == "0" and ended == ""
      :failed => outcome == "failed" and failed == "1"
      :removed => outcome == "removed" and failed == "0"
    }
    and if channel.ended is some(moment) { ended == "{moment}" }
}
