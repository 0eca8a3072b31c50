import ./cycles { Celsius }
import ./places { Tally }

// Tallies a log that begins at this minute and temperature, and returns each row's place.
fn tallied(minute: Int, celsius: Celsius, rows: Int) -> (Tally, List<Place>) {
  var tally = Tally.new(), places = List<Place>()
  for row in 0..rows {
    places.push(tally.add_row(Moment.epoch() + 1m * (minute + row), celsius, false))
  }

  (tally, places)
}

test "a later start is a correction only if it has the old temperature, and the log is as long" {
  // The row at minute 9 was the tenth, and is now the fifth.
  before = tallied(0, 21.5, 10).1[9]
  (celsius, rows, is_noticed) = each((21.5, 10, true), (21.5, 9, false), (21.6, 10, false))
  (tally, places) = tallied(5, celsius, rows)
  expect is_other_row(before, places[4], tally.rows) == is_noticed
}

test "damaged lines account for more rows only once they have gone" {
  (tally, places) = tallied(0, 20.0, 70)
  before = Place { ..places[0], damage: 100 }
  (damage, is_noticed) = each((100, true), (41, true), (40, false))
  expect is_other_row(before, Place { ..places[60], damage }, tally.rows) == is_noticed
}

test "new damage accounts for a lower number, but only by as many rows as it could hold" {
  (tally, places) = tallied(0, 20.0, 70)
  (damage, is_noticed) = each((0, true), (59, true), (60, false))
  expect is_other_row(places[60], Place { ..places[0], damage }, tally.rows) == is_noticed
}
