// The stretches of the test in which no temperature was logged, and cycles may have gone uncounted.
import ./cycles { Point, is_gap }

pub data Gaps { count: Size = 0, total: Duration = 0s, latest_began: Moment? = none }

// Takes in the stretch between one temperature and the next.
pub fn Gaps.add(edit self, from: Moment, to: Moment, max_gap: Duration) {
  if not is_gap(from, to, max_gap) { return }
  self = Gaps { count: @count + 1, total: @total + (to - from), latest_began: from }
}

pub spec fn Gaps.are_those_in(self, points: [Point], max_gap: Duration) -> Bool {
  found = gaps_in(points, max_gap)
  @count == found.size
    and @total.micros() == found.sum(gap => (gap.to - gap.from).micros())
    and @latest_began == found.last()?.from
}

spec data Gap { from: Moment, to: Moment }

spec fn gaps_in(points: [Point], max_gap: Duration) -> [Gap] {
  if points.size < 2 { return [] }
  earlier = gaps_in(points[..points.size - 1], max_gap)
  gap = Gap { from: points[points.size - 2].time, to: points[points.size - 1].time }
  if gap.to - gap.from > max_gap { earlier + [gap] } else { earlier }
}
