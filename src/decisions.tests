test "a decision reads back exactly, down to the microsecond of its reading" {
  moment = Moment.epoch() + 1h + 123_456us
  decision = Decision {
    sample: "A1",
    action: each(Action.all),
    after_reading: moment,
    recorded: moment,
  }

  both = [decision, Decision { ..decision, undone: moment }]
  expect decode(encode(both)) == both
}

test "those that stand are put in order of time, and ties stay as they were" (
  drawn: List<(u8, Bool)>,
) {
  made = List.filled_by(drawn.size, at => Decision {
    sample: "A{at}",
    action: :removed_intact,
    after_reading: Moment.epoch() + 1m * Int(drawn[at].0 % 4),
    recorded: Moment.epoch(),
    undone: if drawn[at].1 { Moment.epoch() } else { none },
  })

  kept = made.filter(decision => decision.undone is none)
  expect in_effect(made) == kept.sorted_by(decision => decision.after_reading)
}
