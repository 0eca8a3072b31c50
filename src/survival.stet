// The Kaplan-Meier estimate of the share of samples that survive each age.
import big { Integer }

// A sample that hasn't failed is censored at its age, whether it was removed or is still running.
pub data Life { age: Size, has_failed: Bool }

// An exact fraction. Floats can land just above one half, and would then hide a median.
pub data Share { numerator: Integer, denominator: Integer }

// The curve drops to `surviving` at this age.
pub data Step { age: Size, surviving: Share }

pub data Curve { steps: List<Step>, median: Size? }

pub type Percent = Int where 1 <= it <= 99

pub fn estimate(lives: [Life]) -> Curve {
  // **The curve is the estimate.** It has a step for each age at which a sample failed, in order.
  claim every step in result.steps {
    failures_at(lives, step.age) > 0 and is_estimate(step.surviving, lives, step.age)
  }

  claim every life in lives {
    if life.has_failed {
      any step in result.steps { step.age == life.age }
    }
  }

  claim every i in 1..result.steps.size { result.steps[i - 1].age < result.steps[i].age }

  // **The median** is the first age at which the estimate is at or below one half, if there is one.
  claim if result.median is some(median) {
    reaches_half(lives, median) and every age in 0..median { not reaches_half(lives, age) }
  } else {
    every age: Size { not reaches_half(lives, age) }
  }

  // Removals alone never lower a curve, or give a design a median life.
  claim if lives.all(life => not life.has_failed) {
    result.steps.is_empty() and result.median is none
  }

  var steps = List<Step>(), median: Size? = none, surviving = Share.whole(), from = 0
  while next_failure(lives, from) is some(age) {
    invariant from >= 0 and is_estimate(surviving, lives, from - 1)
    invariant every step in steps {
      step.age < from
        and failures_at(lives, step.age) > 0
        and is_estimate(step.surviving, lives, step.age)
    }

    invariant every life in lives {
      if life.has_failed and life.age < from {
        any step in steps { step.age == life.age }
      }
    }

    invariant every i in 1..steps.size { steps[i - 1].age < steps[i].age }
    invariant if median is some(found) {
      reaches_half(lives, found) and every earlier in 0..found { not reaches_half(lives, earlier) }
    } else {
      every earlier in -1..from { not reaches_half(lives, earlier) }
    }

    proof is_flat(lives, from, age - 1)
    prove every earlier in from..age { is_same_estimate(lives, from - 1, earlier) } by {
      is_flat(lives, from, earlier)
    }

    at_risk = lives.count(life => life.age >= age)
    failures = lives.count(life => life.has_failed and life.age == age)
    surviving = surviving.times(at_risk - failures, at_risk)
    steps.push(Step { age, surviving })
    if median is none and surviving.has_lost(50) { median = age }
    from = age + 1
  }

  prove every age: Size {
    if age >= from { is_same_estimate(lives, from - 1, age) }
  } by {
    is_flat(lives, from, age)
  }

  Curve { steps, median }
}

// The first age at which the estimate is at or below 100 minus `percent` percent, if there is one.
pub fn percentile(lives: [Life], percent: Percent) -> Size? {
  claim if result is some(found) {
    is_first_to_lose(lives, found, percent)
  } else {
    every age: Size { not loses(lives, age, percent) }
  }

  claim if lives.all(life => not life.has_failed) { result is none }

  steps = estimate(lives).steps
  prove every age: Size {
    if loses(lives, age, percent) {
      any step in steps { step.age <= age and loses(lives, step.age, percent) }
    }
  } by {
    loses_at_a_failure(lives, age, percent)
  }

  steps.filter(step => step.surviving.has_lost(percent)).min_by(step => step.age)?.age
}

// The estimate at the end of the curve.
pub fn Curve.latest(self) -> Share {
  if @steps.last() is some(step) { step.surviving } else { Share.whole() }
}

// For display only.
pub fn Share.to_float(self) -> F64 {
  @numerator.divide_to_float(@denominator) else panic("a share is between 0 and 1")
}

fn Share.whole() -> Share {
  Share { numerator: Integer.from_int(1), denominator: Integer.from_int(1) }
}

fn Share.times(self, numerator: Int, denominator: Int) -> Share {
  Share { numerator: @numerator.mul_int(numerator), denominator: @denominator.mul_int(denominator) }
}

fn Share.has_lost(self, percent: Percent) -> Bool {
  @numerator.mul_int(100).compare(@denominator.mul_int(100 - percent)) <= 0
}

// The lowest age, from `from` on, at which a sample failed.
fn next_failure(lives: [Life], from: Int) -> Size? {
  claim if result is some(age) {
    age >= from and any life in lives { life.has_failed and life.age == age }
  }

  claim every life in lives {
    if life.has_failed and life.age >= from { result is some(age) and age <= life.age }
  }

  lives.filter(life => life.has_failed and life.age >= from).min_by(life => life.age)?.age
}

// The textbook's definition: the product, over every age so far at which samples failed, of the
// share of those at risk that didn't. A sample that's censored at an age is at risk at that age.
spec fn failures_at(lives: [Life], age: Int) -> Int {
  lives.count(life => life.has_failed and life.age == age)
}

spec fn at_risk_at(lives: [Life], age: Int) -> Int { lives.count(life => life.age >= age) }

spec fn product_of_survivors(lives: [Life], age: Int) -> Int {
  if age < 0 { return 1 }
  before = product_of_survivors(lives, age - 1)
  if failures_at(lives, age) == 0 {
    before
  } else {
    before * (at_risk_at(lives, age) - failures_at(lives, age))
  }
}

spec fn product_at_risk(lives: [Life], age: Int) -> Int {
  if age < 0 { return 1 }
  before = product_at_risk(lives, age - 1)
  if failures_at(lives, age) == 0 { before } else { before * at_risk_at(lives, age) }
}

spec fn is_estimate(share: Share, lives: [Life], age: Int) -> Bool {
  share.numerator.value() == product_of_survivors(lives, age)
    and share.denominator.value() == product_at_risk(lives, age)
}

spec fn reaches_half(lives: [Life], age: Int) -> Bool {
  2 * product_of_survivors(lives, age) <= product_at_risk(lives, age)
}

// Whether the estimate at this age is at or below 100 minus `percent` percent.
pub spec fn loses(lives: [Life], age: Int, percent: Int) -> Bool {
  100 * product_of_survivors(lives, age) <= (100 - percent) * product_at_risk(lives, age)
}

pub spec fn is_first_to_lose(lives: [Life], age: Int, percent: Int) -> Bool {
  loses(lives, age, percent) and every earlier in 0..age { not loses(lives, earlier, percent) }
}

spec fn is_same_estimate(lives: [Life], earlier: Int, later: Int) -> Bool {
  product_of_survivors(lives, earlier) == product_of_survivors(lives, later)
    and product_at_risk(lives, earlier) == product_at_risk(lives, later)
}

// The estimate doesn't change across ages at which nothing failed.
proof fn is_flat(lives: [Life], from: Int, to: Int) {
  require 0 <= from <= to + 1
  require every life in lives { not (life.has_failed and from <= life.age <= to) }

  claim is_same_estimate(lives, from - 1, to)

  if from <= to { is_flat(lives, from, to - 1) }
}

// Whatever the estimate has lost by some age, it had lost at a failure.
proof fn loses_at_a_failure(lives: [Life], age: Int, percent: Percent) {
  require loses(lives, age, percent)

  claim any life in lives {
    life.has_failed and life.age <= age and loses(lives, life.age, percent)
  }

  if age >= 0 and failures_at(lives, age) == 0 { loses_at_a_failure(lives, age - 1, percent) }
}

// The estimate stays between 0 and 1, and never rises.
pub proof fn never_rises(lives: [Life], age: Int) {
  claim 0 <= product_of_survivors(lives, age) <= product_at_risk(lives, age)
    and product_at_risk(lives, age) > 0
  claim product_of_survivors(lives, age) * product_at_risk(lives, age - 1)
    <= product_of_survivors(lives, age - 1) * product_at_risk(lives, age)

  if age >= 0 { never_rises(lives, age - 1) }
}
