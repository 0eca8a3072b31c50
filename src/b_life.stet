// A design's B-life, which is the age by which some percentage of its samples have failed.
import ./survival { Life, Percent, is_first_to_lose, loses }

// Which life the plan asks for. `shape` is the Weibull slope that a forecast assumes.
pub data Target { percent: Percent, shape: Shape }

pub type Shape = F64 where 1.0 <= it <= 20.0

pub type BLife = reached(Size) | forecast(Size) | unknown

pub fn estimate(lives: [Life], target: Target) -> BLife {
  // **A life that the curve has reached is always given,** and no other is given as reached.
  claim if result is :reached(found) {
    is_first_to_lose(lives, found, target.percent)
  } else {
    every age: Size { not loses(lives, age, target.percent) }
  }

  // **No median life is given under another name.** B50 is the curve's median, or nothing.
  claim if target.percent == 50 {
    if survival.estimate(lives).median is some(median) {
      result == :reached(median)
    } else {
      result is :unknown
    }
  }

  // Any other life has a figure exactly when a sample has failed.
  claim if target.percent != 50 {
    (result is :unknown) == lives.all(life => not life.has_failed)
  }

  // **A forecast is never an age that the test has already passed.**
  claim if result is :forecast(age) {
    every life in lives { life.age <= age }
  }

  if survival.percentile(lives, target.percent) is some(age) { return :reached(age) }
  if target.percent == 50 or not lives.any(life => life.has_failed) { return :unknown }

  oldest = lives.map(life => life.age).max() else panic("a sample has failed")
  :forecast(max(weibull_life(lives, target), oldest))
}

// The life of the likeliest Weibull distribution that has this shape, to the nearest cycle.
fn weibull_life(lives: [Life], target: Target) -> Size {
  require lives.any(life => life.has_failed)

  hazard = -(1.0 - F64(target.percent) / 100.0).ln()
  exposure = lives.sum(life => F64(life.age).pow(target.shape))
  failures = lives.count(life => life.has_failed)
  age = (hazard * exposure / F64(failures)).pow(1.0 / target.shape)
  age.round().to_int() else panic("no log has enough cycles to overflow a float")
}
