// Counts thermal cycles from the chamber's temperatures.
import time

// Anything outside this range is an instrument's error code, such as 9.9E+37 for an open
// thermocouple.
pub type Celsius = F64 where -273.15 <= it <= 1000.0

pub table Extreme | opposite: Extreme {
  hot             | :cold
  cold            | :hot
}

pub type Period = time.Seconds where it > 0s, "must be above 0"

// What a cycle has to do. Each one begins at the extreme that `starts` names.
pub data Profile {
  hot_celsius: Celsius,
  cold_celsius: Celsius,
  dwell_seconds: Period,
  // Readings that are further apart than this say nothing about the time between them.
  max_gap_seconds: Period,
  starts: Extreme = :hot,
} where cold_celsius < hot_celsius, "cold_celsius must be below hot_celsius"

pub data Point { time: Moment, celsius: Celsius }

// Which of its two holds the current cycle is waiting for, if a cycle is under way.
pub type Stage = between_cycles | first_hold | second_hold

pub type Counter {
  pub readonly profile: Profile,
  pub readonly completed: Size = 0,
  // Swings that ended without both holds.
  pub readonly rejected: Size = 0,
  pub readonly latest: Point? = none,
  stage: Stage = :between_cycles,
  // Whether this cycle has been near its second extreme, so that a return begins the next one.
  has_crossed: Bool = false,
  // When the chamber reached the extreme that it has to hold, if it has stayed there since.
  held_since: Moment? = none,
  // For the proof: every point so far, the holds of the counted cycles, the first hold of this
  // cycle, and where the hold in progress began.
  seen: ProofOnly<List<Point>> = proof_only([]),
  counted: ProofOnly<List<Holds>> = proof_only([]),
  first: ProofOnly<Span> = proof_only(Span { from: 0, to: 0 }),
  held_from: ProofOnly<Position> = proof_only(Position { at: 0 }),
}
  // **Only full cycles count.** Each has a hold at one extreme, and then a hold at the other.
  claim @completed == @counted.size
  claim every holds in @counted { is_cycle(@profile, @seen, holds) }
  // **No hold counts twice.** Each cycle begins after the one before it has ended.
  claim every i in 1..@counted.size { @counted[i - 1].second.to < @counted[i].first.from }
  // The rest ties the cycle in progress to the points.
  claim @latest == @seen.last()
  claim if @stage is :second_hold {
    is_hold(@profile, @profile.starts, @seen, @first)
      and every holds in @counted { holds.second.to < @first.from }
  }
  claim if @held_since is some(since) {
    @stage is not :between_cycles
      and stays_at(
        @profile,
        if @stage is :first_hold { @profile.starts } else { @profile.starts.opposite },
        @seen,
        Span { from: @held_from.at, to: @seen.size - 1 },
      )
      and since == @seen[@held_from.at].time
      and (@stage is :first_hold or @first.to < @held_from.at)
      and every holds in @counted { holds.second.to < @held_from.at }
  }

// A place among the points, and a stretch of them that includes both ends.
spec data Position { at: Int }
spec data Span { from: Int, to: Int }
spec data Holds { first: Span, second: Span }

spec fn stays_at(profile: Profile, extreme: Extreme, seen: [Point], span: Span) -> Bool {
  0 <= span.from <= span.to < seen.size
    and every i in span.from..=span.to {
      if extreme is :hot {
        seen[i].celsius >= profile.hot_celsius
      } else {
        seen[i].celsius <= profile.cold_celsius
      }
    }
    and every i in span.from..span.to { seen[i + 1].time - seen[i].time <= profile.max_gap_seconds }
}

spec fn is_hold(profile: Profile, extreme: Extreme, seen: [Point], span: Span) -> Bool {
  stays_at(profile, extreme, seen, span)
    and seen[span.to].time - seen[span.from].time >= profile.dwell_seconds
}

spec fn is_cycle(profile: Profile, seen: [Point], holds: Holds) -> Bool {
  is_hold(profile, profile.starts, seen, holds.first)
    and is_hold(profile, if profile.starts is :hot { :cold } else { :hot }, seen, holds.second)
    and holds.first.to < holds.second.from
}

pub fn Counter.new(profile: Profile) -> Counter { Counter { profile } }

pub fn Counter.add(edit self, point: Point) {
  require if @latest is some(previous) { previous.time < point.time }

  claim identical(@seen, old @seen + [point]) and identical(@profile, old @profile)
  claim old @completed <= @completed <= old @completed + 1

  @follow_swing(point.celsius)
  is_holding = @awaited() is some(extreme) and @profile.is_at(extreme, point.celsius)
  is_unbroken = @latest is some(previous) and point.time - previous.time <= @profile.max_gap_seconds
  if not (is_holding and is_unbroken) { @held_since = none }
  if is_holding and @held_since is none {
    @held_since = point.time
    @held_from = proof_only(Position { at: @seen.size })
  }

  @latest = point
  @seen = proof_only(@seen + [point])
  if @held_since is some(since) and point.time - since >= @profile.dwell_seconds { @finish_hold() }
}

// The extreme that the chamber has to hold next, or none between cycles.
pub fn Counter.awaited(self) -> Extreme? {
  match @stage {
    :between_cycles => none
    :first_hold => @profile.starts
    :second_hold => @profile.starts.opposite
  }
}

// How long the awaited extreme has been held, or none if the chamber isn't there.
pub fn Counter.held(self) -> Duration? { (try @latest).time - try @held_since }

// Each swing starts from nothing, so that two spoiled cycles can't add up to a good one.
fn Counter.follow_swing(edit self, celsius: Celsius) {
  if @profile.is_near(@profile.starts.opposite, celsius) {
    @has_crossed = true
  } else if @profile.is_near(@profile.starts, celsius)
      and (@has_crossed or @stage is :between_cycles) {
    if @stage is not :between_cycles { @rejected += 1 }
    (@stage, @has_crossed, @held_since) = (:first_hold, false, none)
  }
}

fn Counter.finish_hold(edit self) {
  proved require @held_since is some(since)
    and @latest is some(point)
    and point.time - since >= @profile.dwell_seconds

  spec hold = Span { from: @held_from.at, to: @seen.size - 1 }
  @held_since = none
  if @stage is :first_hold {
    @stage = :second_hold
    @first = proof_only(hold)
  } else {
    @stage = :between_cycles
    @completed += 1
    @counted = proof_only(@counted + [Holds { first: @first, second: hold }])
  }
}

fn Profile.is_at(self, extreme: Extreme, celsius: Celsius) -> Bool {
  match extreme {
    :hot => celsius >= @hot_celsius
    :cold => celsius <= @cold_celsius
  }
}

// Whether the temperature is in that extreme's third of the range. The third in the middle keeps
// noise from looking like a swing.
fn Profile.is_near(self, extreme: Extreme, celsius: Celsius) -> Bool {
  third = (@hot_celsius - @cold_celsius) / 3.0
  match extreme {
    :hot => celsius >= @hot_celsius - third
    :cold => celsius <= @cold_celsius + third
  }
}
