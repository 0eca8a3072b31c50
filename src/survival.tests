import ./fixtures { lives_of }

fn rounded(curve: Curve) -> List<Text> {
  curve.steps.map(step => "{step.age}: {step.surviving.to_float().to_fixed(3)}")
}

test "it gives the published estimate for Freireich's 6-MP trial" {
  curve = estimate(
    lives_of([6, 6, 6, 7, 10, 13, 16, 22, 23], [6, 9, 10, 11, 17, 19, 20, 25, 32, 32, 34, 35])
  )
  expect rounded(curve)
    == ["6: 0.857", "7: 0.807", "10: 0.753", "13: 0.690", "16: 0.627", "22: 0.538", "23: 0.448"]
  expect curve.median == 23
}

test "without a failure there's no step and no median" {
  curve = estimate(lives_of([], each(List<Size>(), [0, 5, 9])))
  expect curve.steps.is_empty() and curve.median is none and curve.latest().to_float() == 1.0
}

test "exactly one half gives a median, and one failure fewer doesn't" {
  half = each(1..40)
  ages = List.filled_by(half, i => Size(i))
  expect estimate(lives_of(ages, List.filled(half, Size(99)))).median == half - 1
  expect estimate(lives_of(ages[1..], List.filled(half + 1, Size(99)))).median is none
}

test "a sample that's censored at the age of a failure is still at risk" {
  expect rounded(estimate(lives_of([7], [7, 7, 7]))) == ["7: 0.750"]
  expect rounded(estimate(lives_of([7], [6, 6, 7]))) == ["7: 0.500"]
}

// Efron's rule reaches the same estimate another way: each censored sample hands its weight on, in
// equal parts, to the samples that outlast it.
fn redistributed(lives: [Life], age: Size) -> F64 {
  ordered = lives.sorted_by(life => (life.age, not life.has_failed))
  var weights = List.filled(ordered.size, 1.0 / F64(ordered.size)), surviving = 1.0
  for i, life in ordered {
    if life.has_failed {
      if life.age <= age { surviving -= weights[i] }
    } else {
      for later in i + 1..ordered.size { weights[later] += weights[i] / F64(ordered.size - i - 1) }
    }
  }

  surviving
}

test "it agrees with Efron's rule" (drawn: List<(u8, Bool)>) {
  lives = drawn.map(((age, has_failed)) => Life { age: age % 12, has_failed })
  for step in estimate(lives).steps {
    expect (step.surviving.to_float() - redistributed(lives, step.age)).abs() < 1e-9
  }
}

test "each percentile is reached by the very failure that lands on it" {
  percent = each(1..=99)
  expect percentile(lives_of(List.filled_by(100, i => Size(i + 1)), []), percent) == percent
}
