// Counts thermal cycles from the chamber's temperatures.
import time

// Anything outside this range is an instrument's error code, such as 9.9E+37 for an open
// thermocouple.
pub type Celsius = F64 where -273.15 <= it <= 1000.0

pub table Extreme | opposite: Extreme {
  hot             | :cold
  cold            | :hot
}

pub type Period = time.Seconds where it > 0s, "must be above 0"

// What a cycle has to do. Each one begins at the extreme that `starts` names.
pub data Profile {
  hot_celsius: Celsius,
  cold_celsius: Celsius,
  dwell_seconds: Period,
  // Readings that are further apart than this say nothing about the time between them.
  max_gap_seconds: Period,
  starts: Extreme = :hot,
} where cold_celsius < hot_celsius, "cold_celsius must be below hot_celsius"

pub data Point { time: Moment, celsius: Celsius }

// Which of its two holds the current cycle is waiting for, if a cycle is under way.
pub type Stage = between_cycles | first_hold | second_hold

pub type Counter {
  pub readonly profile: Profile,
  pub readonly completed: Size = 0,
  // Swings that ended without both holds.
  pub readonly rejected: Size = 0,
  pub readonly latest: Point? = none,
  stage: Stage = :between_cycles,
  // Whether this cycle has been near its second extreme, so that a return begins the next one.
  has_crossed: Bool = false,
  // When the chamber reached the extreme that it has to hold, if it has stayed there since.
  held_since: Moment? = none,
}

pub fn Counter.new(profile: Profile) -> Counter { Counter { profile } }

pub fn Counter.add(edit self, point: Point) {
  require if @latest is some(previous) { previous.time < point.time }

  is_unbroken = @latest is some(previous) and point.time - previous.time <= @profile.max_gap_seconds
  if not is_unbroken { @held_since = none }
  @latest = point
  @follow_swing(point.celsius)

  if not (@awaited() is some(extreme) and @profile.is_at(extreme, point.celsius)) {
    @held_since = none
    return
  }

  since = @held_since else point.time
  @held_since = since
  if point.time - since >= @profile.dwell_seconds { @finish_hold() }
}

// The extreme that the chamber has to hold next, or none between cycles.
pub fn Counter.awaited(self) -> Extreme? {
  match @stage {
    :between_cycles => none
    :first_hold => @profile.starts
    :second_hold => @profile.starts.opposite
  }
}

// How long the awaited extreme has been held, or none if the chamber isn't there.
pub fn Counter.held(self) -> Duration? { (try @latest).time - try @held_since }

// Each swing starts from nothing, so that two spoiled cycles can't add up to a good one.
fn Counter.follow_swing(edit self, celsius: Celsius) {
  if @profile.is_near(@profile.starts.opposite, celsius) {
    @has_crossed = true
  } else if @profile.is_near(@profile.starts, celsius)
      and (@has_crossed or @stage is :between_cycles) {
    if @stage is not :between_cycles { @rejected += 1 }
    (@stage, @has_crossed, @held_since) = (:first_hold, false, none)
  }
}

fn Counter.finish_hold(edit self) {
  @held_since = none
  if @stage is :first_hold {
    @stage = :second_hold
  } else {
    @stage = :between_cycles
    @completed += 1
  }
}

fn Profile.is_at(self, extreme: Extreme, celsius: Celsius) -> Bool {
  match extreme {
    :hot => celsius >= @hot_celsius
    :cold => celsius <= @cold_celsius
  }
}

// Whether the temperature is in that extreme's third of the range. The third in the middle keeps
// noise from looking like a swing.
fn Profile.is_near(self, extreme: Extreme, celsius: Celsius) -> Bool {
  third = (@hot_celsius - @cold_celsius) / 3.0
  match extreme {
    :hot => celsius >= @hot_celsius - third
    :cold => celsius <= @cold_celsius + third
  }
}
