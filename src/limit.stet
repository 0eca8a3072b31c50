// The resistance above which one sample's readings are bad.
import ./readings { Ohms }

pub type RisePercent = Int where 1 <= it <= 1000

pub type Limit {
  pub readonly max_ohms: Ohms,
  pub readonly max_rise_percent: RisePercent?,
  pub readonly baseline: Ohms? = none,
  // The limit in force.
  pub readonly ohms: Ohms,
}
  // **It's the lower of the design's limit and the sample's own,** once there is one.
  claim identical(@ohms, match own_limit(@baseline, @max_rise_percent) {
    some(own) if own < @max_ohms => own
    else => @max_ohms
  })
  // **A baseline never changes.**
  claim every method {
    if old @baseline is not none { identical(self, old self) }
  }

pub spec fn own_limit(baseline: Ohms?, max_rise_percent: RisePercent?) -> Ohms? {
  risen(try baseline, try max_rise_percent)
}

pub fn Limit.new(max_ohms: Ohms, max_rise_percent: RisePercent?) -> Limit {
  Limit { max_ohms, max_rise_percent, ohms: max_ohms }
}

// Takes a good reading on a soaked row as the baseline, if it's the first that can be one.
pub fn Limit.offer_baseline(edit self, ohms: Ohms) {
  percent = @max_rise_percent else return
  if @baseline is not none or ohms <= 0.0 { return }
  @baseline = ohms
  if risen(ohms, percent) is some(own) and own < @max_ohms { @ohms = own }
}

// The baseline plus its rise, or none if that's beyond any float. It's worked out in decimal and
// read as a cell of the log is, so that a reading exactly on it is good. In floats, 1.13 * 1.2 is
// below 1.356.
fn risen(baseline: Ohms, percent: RisePercent) -> Ohms? {
  (digits, exponent) = try baseline.decimal_digits()
  Ohms.of(try "{i128(digits) * (100 + percent)}e{exponent - 2}".to_float())
}
