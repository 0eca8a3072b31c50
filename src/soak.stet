// Tells when the samples are hot through, which is when a baseline can be taken. Unlike the cycle
// counter, it times every hot hold to its end, whether or not a cycle is waiting for one.
import ./cycles { Point, Position, Profile, Span, is_hold, is_in_order, stays_at }

pub type Soak {
  pub readonly profile: Profile,
  latest: Point? = none,
  // When the chamber became hot, if it has been seen to stay hot since.
  hot_since: Moment? = none,
  // For the proof: every point so far, and where the hold in progress began.
  pub readonly seen: ProofOnly<List<Point>> = proof_only([]),
  hot_from: ProofOnly<Position> = proof_only(Position { at: 0 }),
}
  claim @latest == @seen.last() and is_in_order(@seen)
  claim if @hot_since is some(since) {
    stays_at(@profile, :hot, @seen, Span { from: @hot_from.at, to: @seen.size - 1 })
      and since == @seen[@hot_from.at].time
  }
  claim every from in 0..@seen.size {
    if stays_at(@profile, :hot, @seen, Span { from, to: @seen.size - 1 }) {
      @hot_since is not none and @hot_from.at <= from
    }
  }

// Whether the last point is part of an unbroken hot hold that has by then lasted the dwell time.
pub spec fn ends_soaked(profile: Profile, seen: [Point]) -> Bool {
  any from in 0..seen.size {
    is_hold(profile, :hot, seen, Span { from, to: seen.size - 1 })
  }
}

pub fn Soak.new(profile: Profile) -> Soak { Soak { profile } }

// Returns whether this point is soaked.
pub fn Soak.add(edit self, point: Point) -> Bool {
  proved require if @seen.last() is some(previous) { previous.time < point.time }

  claim identical(@seen, old @seen + [point]) and identical(@profile, old @profile)
  claim result == ends_soaked(@profile, @seen)

  is_hot = point.celsius >= @profile.hot_celsius
  is_unbroken = @latest is some(previous) and point.time - previous.time <= @profile.max_gap_seconds
  if not (is_hot and is_unbroken) { @hot_since = none }
  if is_hot and @hot_since is none {
    @hot_since = point.time
    @hot_from = proof_only(Position { at: @seen.size })
  }

  @latest = point
  @seen = proof_only(@seen + [point])
  @hot_since is some(since) and point.time - since >= @profile.dwell_seconds
}
