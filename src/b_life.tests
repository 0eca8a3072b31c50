import ./fixtures { lives_of }

const b63 = Target { percent: 63, shape: 3.0 }

test "a forecast follows the shape, and counts the ages of all the samples" {
  lives = lives_of([50], [100, 100, 100])
  expect estimate(lives, b63) == :forecast(146)
  expect estimate(lives, Target { ..b63, shape: 2.5 }) == :forecast(158)
  expect estimate(lives, Target { ..b63, shape: 1.0 }) == :forecast(348)
  expect estimate(lives_of([50], [20, 100, 100]), b63) == :forecast(128)
  expect estimate(lives_of([60, 50], [100, 100]), b63) == :forecast(105)
}

test "a curve that lands on the percentage has the life, and one just above it has a forecast" {
  lives = lives_of([50], [100, 100, 100])
  expect estimate(lives, Target { ..b63, percent: 25 }) == :reached(50)

  // The formula gives 98, which is below the greatest age.
  expect estimate(lives, Target { ..b63, percent: 26 }) == :forecast(100)
}

test "without a failure there's no life" {
  expect estimate(lives_of([], each(List<Size>(), [0], [5, 900])), b63) == :unknown
}

test "a forecast can be made from ages of 0, or from more cycles than a log's dates could span" {
  steep = Target { percent: 99, shape: 20.0 }
  expect estimate(lives_of([0], [0]), steep) == :forecast(0)
  expect estimate(lives_of([0], [1_000_000_000_000]), steep) == :forecast(1_079_349_971_064)
}

// A Weibull fit is likeliest when it expects as many failures as there were. This is how many the
// one with this life expects.
fn expected_failures(lives: [Life], target: Target, life: F64) -> F64 {
  (100.0 / F64(100 - target.percent)).ln()
    * lives.sum(sample => (F64(sample.age) / life).pow(target.shape))
}

type Drawn = List<(u8, Bool)> where it.size <= 8

test "it agrees with a plain model, at any percentage and shape" (
  drawn: Drawn,
  percent: Percent,
  tenths: u8,
) {
  lives = drawn.map(((age, has_failed)) => Life { age: age % 12 * 9, has_failed })
  target = Target { percent, shape: 1.0 + F64(tenths % 191) / 10.0 }
  found = estimate(lives, target)
  oldest = lives.map(life => life.age).max() else -1

  var survivors = 1, total = 1
  for age in 0..=oldest {
    failures = lives.count(life => life == Life { age, has_failed: true })
    if failures == 0 { continue }
    at_risk = lives.count(life => life.age >= age)
    (survivors, total) = (survivors * (at_risk - failures), total * at_risk)
    if 100 * (total - survivors) >= percent * total {
      expect found == :reached(age)
      return
    }
  }

  if survivors == total or percent == 50 {
    expect found == :unknown
  } else {
    failed = F64(lives.count(life => life.has_failed))
    expect found is :forecast(age)
      and age >= oldest
      and expected_failures(lives, target, F64(age) + 0.5) < failed
      and (age == oldest or expected_failures(lives, target, F64(age) - 0.5) >= failed)
  }
}
