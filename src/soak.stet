// Tells when the samples are hot through, which is when a baseline can be taken. Unlike the cycle
// counter, it times every hot hold to its end, whether or not a cycle is waiting for one.
import ./cycles { HoldTimer, Point, Position, Profile, Span, is_hold, is_in_order, stays_at }

pub type Soak {
  pub readonly profile: Profile,
  latest: Point? = none,
  hold: HoldTimer = HoldTimer {},
  // For the proof: every point so far.
  pub readonly seen: ProofOnly<List<Point>> = proof_only([]),
}
  claim @latest == @seen.last() and is_in_order(@seen)
  claim if @hold.since is some(since) {
    stays_at(@profile, :hot, @seen, Span { from: @hold.from.at, to: @seen.size - 1 })
      and since == @seen[@hold.from.at].time
  }
  claim every from in 0..@seen.size {
    if stays_at(@profile, :hot, @seen, Span { from, to: @seen.size - 1 }) {
      @hold.since is not none and @hold.from.at <= from
    }
  }

// Whether the last point is part of an unbroken hot hold that has by then lasted the dwell time.
pub spec fn ends_soaked(profile: Profile, seen: [Point]) -> Bool {
  any from in 0..seen.size {
    is_hold(profile, :hot, seen, Span { from, to: seen.size - 1 })
  }
}

pub fn Soak.new(profile: Profile) -> Soak { Soak { profile } }

// Returns whether this point is soaked.
pub fn Soak.add(edit self, point: Point) -> Bool {
  proved require if @seen.last() is some(previous) { previous.time < point.time }

  claim identical(@seen, old @seen + [point]) and identical(@profile, old @profile)
  claim result == ends_soaked(@profile, @seen)

  is_soaked = @hold.add(@profile, :hot, @latest, point, proof_only(Position { at: @seen.size }))
  @latest = point
  @seen = proof_only(@seen + [point])
  is_soaked
}
