import decimal

fn after(readings: [Ohms], max_ohms: Ohms, percent: RisePercent?) -> (Ohms?, Ohms) {
  var limit = Limit.new(max_ohms, percent)
  for ohms in readings { limit.offer_baseline(ohms) }
  (limit.baseline, limit.ohms)
}

test "the baseline is the first reading above 0, if the design has a rise" {
  expect after([0.0, -0.0], 5.0, 20) == (none, 5.0)
  expect after([0.0, 2.0, 1.0, 2.1], 5.0, 20) == (2.0, 2.4)
  expect after([2.0], 5.0, none) == (none, 5.0)
}

test "max_ohms still applies" { expect after([4.5], 5.0, 20) == (4.5, 5.0) }

test "a baseline of any size or length has its limit" {
  expect risen(0.12345678901234568, 1000) == 1.35802467913580248
  expect risen(5e-324, 100) == 1e-323 and risen(9e37, 1000) == 9.9e38
  expect risen(F64.max_value(), 1) is none
}

fn logged(units: i128, places: decimal.Places) -> Ohms {
  Ohms.of(decimal.text(units, places).to_float() else panic("it's a number"))
    else panic("it isn't negative")
}

test "a reading exactly on the limit is good, and the next one up is bad" (
  units: u32,
  percent: RisePercent,
) {
  places = each(0, 2, 4, 9)
  limit = risen(logged(units, places), percent) else panic("it fits a float")
  exact = i128(units) * (100 + percent)
  expect logged(exact, places + 2) <= limit < logged(exact + 1, places + 2)
}
