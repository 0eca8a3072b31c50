test "a decision reads back exactly, down to the microsecond of its reading" {
  moment = Moment.epoch() + 1h + 123_456us
  decision = Decision {
    sample: "A1",
    action: each(Action.all),
    after_reading: moment,
    recorded: moment,
  }

  both = [decision, Decision { ..decision, undone: moment }]
  expect decode(encode(both)) == both
}
