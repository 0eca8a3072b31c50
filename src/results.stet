// The table of each sample's age and outcome.
import csv
import ./board { Board }

// `failed` is 1 or 0, as statistics programs expect of an event.
const headings: List<Text> = [
  "sample", "design", "age_cycles", "outcome", "failed", "ended", "faults_dismissed",
]

pub fn to_csv(test_board: Board) -> Text {
  var writer = csv.Writer.for_people(',', [:words, :words])
  writer.write_row(headings)
  for channel in test_board.channels {
    cells: List<Text> = [
      channel.name,
      test_board.plan.designs[channel.design].name,
      "{channel.sample.age}",
      channel.sample.outcome.name,
      if channel.sample.outcome is :failed { "1" } else { "0" },
      if channel.ended is some(moment) { "{moment}" } else { "" },
      "{channel.sample.faults_dismissed}",
    ]
    writer.write_row(cells)
  }

  // Excel needs a byte-order mark to read accents, but it trips up some other programs.
  text = writer.take_text()
  if text.is_ascii() { text } else { "\u{feff}{text}" }
}
