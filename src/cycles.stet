// Counts thermal cycles from the chamber's temperatures.
import time

// Anything outside this range is an instrument's error code, such as 9.9E+37 for an open
// thermocouple.
pub type Celsius = F64 where -273.15 <= it <= 1000.0

pub table Extreme | opposite: Extreme {
  hot             | :cold
  cold            | :hot
}

pub type Period = time.Seconds where it > 0s, "must be above 0"

// What a cycle has to do. Each one begins at the extreme that `starts` names.
pub data Profile {
  hot_celsius: Celsius,
  cold_celsius: Celsius,
  dwell_seconds: Period,
  // Readings that are further apart than this say nothing about the time between them.
  max_gap_seconds: Period,
  starts: Extreme = :hot,
} where cold_celsius < hot_celsius, "cold_celsius must be below hot_celsius"

pub data Point { time: Moment, celsius: Celsius }

// Times an unbroken hold at one extreme.
pub data HoldTimer {
  // When the chamber reached the extreme, if it has been seen to stay there since.
  since: Moment? = none,
  // For the proof: which point that was.
  from: ProofOnly<Position> = proof_only(Position { at: 0 }),
}

// Which of its two holds the current cycle is waiting for, if a cycle is under way.
pub type Stage = between_cycles | first_hold | second_hold

// How far the chamber has got with the current cycle.
data Swing {
  stage: Stage = :between_cycles,
  // Whether it has been near its second extreme, so that a return begins the next swing.
  has_crossed: Bool = false,
  hold: HoldTimer = HoldTimer {},
}

pub type Counter {
  pub readonly profile: Profile,
  pub readonly completed: Size = 0,
  // Swings that ended without both holds.
  pub readonly rejected: Size = 0,
  pub readonly latest: Point? = none,
  swing: Swing = Swing {},
  // For the proof: every point so far, the holds of the counted cycles, and the first hold of this
  // cycle.
  pub readonly seen: ProofOnly<List<Point>> = proof_only([]),
  counted: ProofOnly<List<Holds>> = proof_only([]),
  first: ProofOnly<Span> = proof_only(Span { from: 0, to: 0 }),
}
  // **Every full cycle counts,** from the point that completes it.
  claim @completed == cycles_in(@profile, @seen)
  // **Only full cycles count.** Each has a hold at one extreme, and then a hold at the other.
  claim @completed == @counted.size
  claim every holds in @counted { is_cycle(@profile, @seen, holds) }
  // **No hold counts twice.** Each cycle begins after the one before it has ended.
  claim every i in 1..@counted.size { @counted[i - 1].second.to < @counted[i].first.from }
  // The rest ties the cycle in progress to the points.
  claim @latest == @seen.last() and is_in_order(@seen)
  claim if @swing.stage is :second_hold {
    is_halfway(@profile, @seen, @first)
      and (@swing.has_crossed or not crosses_after(@profile, @seen, @first.to))
      and every holds in @counted { holds.second.to < @first.from }
  }
  claim if @swing.stage is not :second_hold {
    every first: Span { not is_halfway(@profile, @seen, first) }
  }
  claim every at in 0..@seen.size {
    if @swing.has_crossed and side_of(@profile, @seen[at]) == @profile.starts {
      crosses_after(@profile, @seen, at)
    }
  }
  claim if @swing.hold.since is some(since) {
    @swing.stage is not :between_cycles
      and stays_at(
        @profile,
        if @swing.stage is :first_hold { @profile.starts } else { @profile.starts.opposite },
        @seen,
        Span { from: @swing.hold.from.at, to: @seen.size - 1 },
      )
      and since == @seen[@swing.hold.from.at].time
      and (@swing.stage is :first_hold or @first.to < @swing.hold.from.at)
      and every holds in @counted { holds.second.to < @swing.hold.from.at }
  }
  claim every from in 0..@seen.size {
    if stays_at(
      @profile,
      if @swing.stage is :second_hold { @profile.starts.opposite } else { @profile.starts },
      @seen,
      Span { from, to: @seen.size - 1 },
    ) {
      @swing.hold.since is not none and @swing.hold.from.at <= from
    }
  }

// A place among the points, and a stretch of them that includes both ends.
pub spec data Position { at: Int }
pub spec data Span { from: Int, to: Int }
spec data Holds { first: Span, second: Span }

// The number of points at which a cycle was completed.
pub spec fn cycles_in(profile: Profile, seen: [Point]) -> Int {
  if seen.is_empty() { return 0 }
  cycles_in(profile, seen[..seen.size - 1]) + if ends_cycle(profile, seen) { 1 } else { 0 }
}

// Whether the last point is the first one by which some cycle has had both of its holds.
spec fn ends_cycle(profile: Profile, seen: [Point]) -> Bool {
  any holds: Holds {
    is_cycle(profile, seen, holds)
      and holds.second.to == seen.size - 1
      and lacks_second_hold(profile, seen, holds.first.to, seen.size - 1)
  }
}

spec fn is_cycle(profile: Profile, seen: [Point], holds: Holds) -> Bool {
  is_hold(profile, profile.starts, seen, holds.first)
    and is_hold(profile, if profile.starts is :hot { :cold } else { :hot }, seen, holds.second)
    and holds.first.to < holds.second.from
    and is_one_swing(profile, seen, holds.first.to, holds.second.to)
}

pub spec fn is_hold(profile: Profile, extreme: Extreme, seen: [Point], span: Span) -> Bool {
  stays_at(profile, extreme, seen, span)
    and seen[span.to].time - seen[span.from].time >= profile.dwell_seconds
}

pub spec fn stays_at(profile: Profile, extreme: Extreme, seen: [Point], span: Span) -> Bool {
  0 <= span.from <= span.to < seen.size
    and every i in span.from..=span.to {
      if extreme is :hot {
        seen[i].celsius >= profile.hot_celsius
      } else {
        seen[i].celsius <= profile.cold_celsius
      }
    }
    and every i in span.from..span.to { seen[i + 1].time - seen[i].time <= profile.max_gap_seconds }
}

// Whether the chamber never goes back from the far third of its range to the starting third.
spec fn is_one_swing(profile: Profile, seen: [Point], from: Int, to: Int) -> Bool {
  0 <= from and to < seen.size and every later in from..=to {
    every earlier in from..later {
      side_of(profile, seen[earlier]) != profile.starts.opposite
        or side_of(profile, seen[later]) != profile.starts
    }
  }
}

// Which third of the range a point is in, or none for the middle one.
spec fn side_of(profile: Profile, point: Point) -> Extreme? {
  opaque
  third = (profile.hot_celsius - profile.cold_celsius) / 3.0
  if point.celsius >= profile.hot_celsius { return :hot }
  if point.celsius <= profile.cold_celsius { return :cold }
  if point.celsius >= profile.hot_celsius - third { return :hot }
  if point.celsius <= profile.cold_celsius + third { :cold } else { none }
}

// Whether there's no hold at the second extreme strictly between these two points.
spec fn lacks_second_hold(profile: Profile, seen: [Point], after: Int, before: Int) -> Bool {
  every span: Span {
    if after < span.from and span.to < before {
      not is_hold(profile, profile.starts.opposite, seen, span)
    }
  }
}

// Whether this is the first hold of a cycle that could still be completed.
spec fn is_halfway(profile: Profile, seen: [Point], first: Span) -> Bool {
  is_hold(profile, profile.starts, seen, first)
    and is_one_swing(profile, seen, first.to, seen.size - 1)
    and lacks_second_hold(profile, seen, first.to, seen.size)
}

spec fn crosses_after(profile: Profile, seen: [Point], at: Int) -> Bool {
  any i in 0..seen.size {
    at < i and side_of(profile, seen[i]) == profile.starts.opposite
  }
}

pub spec fn is_in_order(seen: [Point]) -> Bool {
  every later in 0..seen.size {
    every earlier in 0..later { seen[earlier].time < seen[later].time }
  }
}

pub fn Counter.new(profile: Profile) -> Counter { Counter { profile } }

pub fn Counter.add(edit self, point: Point) {
  require if @latest is some(previous) { previous.time < point.time }

  claim identical(@seen, old @seen + [point]) and identical(@profile, old @profile)
  claim old @completed <= @completed <= old @completed + 1

  spec earlier = @seen
  if @swing.follow(@profile.starts, @profile.side(point)) { @rejected += 1 }
  has_held = @swing.hold.add(
    @profile,
    @swing.awaited(@profile.starts),
    @latest,
    point,
    proof_only(Position { at: @seen.size }),
  )

  spec hold = Span { from: @swing.hold.from.at, to: @seen.size }
  @latest = point
  @seen = proof_only(@seen + [point])
  proof one_more_point(@profile, earlier, point)
  prove every span: Span {
    if @swing.stage is :second_hold
        and span.to == earlier.size
        and is_hold(@profile, @profile.starts.opposite, @seen, span) {
      @swing.hold.since is some(since) and point.time - since >= @profile.dwell_seconds
    }
  }

  if has_held {
    @swing.hold.since = none
    if @swing.stage is :first_hold {
      @swing.stage = :second_hold
      @first = proof_only(hold)
    } else {
      prove is_cycle(@profile, @seen, Holds { first: @first, second: hold })
      prove lacks_second_hold(@profile, @seen, @first.to, earlier.size)
      prove ends_cycle(@profile, @seen)
      @swing.stage = :between_cycles
      @completed += 1
      @counted = proof_only(@counted + [Holds { first: @first, second: hold }])
    }
  }
}

// The extreme that the chamber has to hold next, or none between cycles.
pub fn Counter.awaited(self) -> Extreme? { @swing.awaited(@profile.starts) }

// How long the awaited extreme has been held, or none if the chamber isn't there.
pub fn Counter.held(self) -> Duration? { (try @latest).time - try @swing.hold.since }

// Takes in the point after `previous`, and returns whether the chamber has by now held this extreme
// for the dwell time. With no extreme, there's nothing to hold.
pub fn HoldTimer.add(
  edit self,
  profile: Profile,
  extreme: Extreme?,
  previous: Point?,
  point: Point,
  position: ProofOnly<Position>,
) -> Bool {
  is_there = extreme is some(wanted) and profile.is_at(wanted, point.celsius)
  is_unbroken =
    previous is some(last) and not is_gap(last.time, point.time, profile.max_gap_seconds)
  if not (is_there and is_unbroken) { @since = none }
  if is_there and @since is none { self = HoldTimer { since: point.time, from: position } }
  @since is some(since) and point.time - since >= profile.dwell_seconds
}

// Whether readings at these two times are too far apart to say anything of the time between them.
pub fn is_gap(from: Moment, to: Moment, max_gap: Duration) -> Bool { to - from > max_gap }

fn Swing.awaited(self, starts: Extreme) -> Extreme? {
  match @stage {
    :between_cycles => none
    :first_hold => starts
    :second_hold => starts.opposite
  }
}

// Each swing starts from nothing, so that two spoiled cycles can't add up to a good one. Returns
// whether this ended one that lacked a hold.
fn Swing.follow(edit self, starts: Extreme, side: Extreme?) -> Bool {
  if side == starts.opposite { @has_crossed = true }
  is_under_way = @stage is not :between_cycles
  if side != starts or (is_under_way and not @has_crossed) { return false }
  self = Swing { stage: :first_hold }
  is_under_way
}

fn Profile.is_at(self, extreme: Extreme, celsius: Celsius) -> Bool {
  match extreme {
    :hot => celsius >= @hot_celsius
    :cold => celsius <= @cold_celsius
  }
}

// The extreme whose third of the range this point is in. The third in the middle keeps noise from
// looking like a swing. The limits come first, so that a hold doesn't depend on how a third rounds.
fn Profile.side(self, point: Point) -> Extreme? {
  claim result == side_of(self, point)

  if @is_at(:hot, point.celsius) { return :hot }
  if @is_at(:cold, point.celsius) { return :cold }
  third = (@hot_celsius - @cold_celsius) / 3.0
  if point.celsius >= @hot_celsius - third { return :hot }
  if point.celsius <= @cold_celsius + third { :cold } else { none }
}

// A new point leaves the earlier holds as they were, and can only complete a cycle that was
// halfway.
proof fn one_more_point(profile: Profile, earlier: [Point], point: Point) {
  spec seen = earlier + [point]
  claim cycles_in(profile, seen)
    == cycles_in(profile, earlier) + if ends_cycle(profile, seen) { 1 } else { 0 }
  claim every extreme: Extreme {
    every span: Span {
      if span.to < earlier.size {
        is_hold(profile, extreme, seen, span) == is_hold(profile, extreme, earlier, span)
      }
    }
  }

  claim every extreme: Extreme {
    every span: Span {
      if span.from < span.to == earlier.size and stays_at(profile, extreme, seen, span) {
        stays_at(profile, extreme, earlier, Span { from: span.from, to: earlier.size - 1 })
      }
    }
  }

  claim every holds: Holds {
    if is_cycle(profile, seen, holds)
        and lacks_second_hold(profile, seen, holds.first.to, earlier.size) {
      is_halfway(profile, earlier, holds.first)
    }
  }

  claim every first: Span {
    if first.to < earlier.size and is_halfway(profile, seen, first) {
      is_halfway(profile, earlier, first)
    }
  }
}
