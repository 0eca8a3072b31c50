import ./survival { Life }

fn series_of(lives: [Life]) -> Series {
  Series {
    curve: survival.estimate(lives),
    oldest: lives.map(life => life.age).max() else 0,
    removals: lives.filter(life => not life.has_failed).map(life => life.age),
    label: "1",
    style: Style {},
  }
}

test "a curve steps down at each failure, marks removals and stops at its oldest sample" {
  var frame = Frame.new((22, 7))
  lives = [(20, true), (40, false), (60, true), (80, false)]
  draw(edit frame, [series_of(lives.map(((age, has_failed)) => Life { age, has_failed }))])
  expect frame.text().lines().map(line => copy line.trim_end()) == [
    "100%┤⠉⠉⢹",
    "    │  ⠘⠒⠒+⠒⠒⢲",
    " 50%┤⠄⠄⠄⠄⠄⠄⠄⠄⢸⠄⠄⠄⠄⠄⠄",
    "    │        ⠈⠉⠉+1",
    "  0%┤",
    "    └┬──────┬──────┬",
    "     0     50     100",
  ]
}

expect tick_size(1, 4) == 1 and tick_size(80, 4) == 20 and tick_size(81, 4) == 50

test "any lives can be drawn at any size" (drawn: List<(u32, Bool)>, columns: u8, rows: u8) {
  var frame = Frame.new((Int(columns), Int(rows)))
  draw(edit frame, [series_of(drawn.map(((age, has_failed)) => Life { age, has_failed }))])
}
