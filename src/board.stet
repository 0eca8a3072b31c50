// The whole test, as the readings and decisions so far leave it.
import ./cycles { Celsius, Counter, Point }
import ./decisions { Decision, is_in_order, standing }
import ./fate { Fate, Subject, fate_of, points_in, verdict_on }
import ./gaps { Gaps }
import ./limit { Limit, own_limit }
import ./places { Place }
import ./plan { Plan, are_distinct }
import ./readings { Reading, Resistance }
import ./sample { Outcome, Sample, Verdict }
import ./soak { Soak, ends_soaked }
import ./survival { Life }

// Enough to fill the width of a large terminal.
const temperatures_kept = 400

// One sample's place on the board. `design` is a position in the plan.
pub data Channel {
  name: Text,
  design: Size,
  limit: Limit,
  sample: Sample,
  resistance: Resistance? = none,
  // When its failure was confirmed or its removal recorded, by the log's clock.
  ended: Moment? = none,
  // The cycles that were complete at its latest bad reading, whatever had become of the sample.
  cycles_at_last_bad: Size? = none,
}

pub type Board {
  pub readonly plan: Plan,
  pub readonly counter: Counter,
  soak: Soak,
  pub readonly channels: List<Channel>,
  // The times of the first reading and of the latest.
  pub readonly began: Moment? = none,
  pub readonly time: Moment? = none,
  // Where the latest reading is in the log.
  pub readonly place: Place? = none,
  // Where each decision that was pending has taken effect, by its date.
  pub readonly places_reached: Map<Moment, Place> = Map(),
  pub readonly temperatures: Deque<Celsius> = Deque(),
  pub readonly gaps: Gaps = Gaps {},
  // The standing decisions that the log hasn't reached yet, in order. They all begin here whenever
  // the log is read from its start: at a restart, at s, after an undo or once it has been edited.
  pub readonly pending: List<Decision>,
  // For the proof: every reading so far, and the decisions that have taken effect.
  pub readonly readings: ProofOnly<List<Reading>> = proof_only([]),
  pub readonly applied: ProofOnly<List<Decision>> = proof_only([]),
}
  // **Each temperature reaches the counter,** and nothing else does.
  claim identical(@counter.seen, points_in(@readings))
  claim identical(@soak.seen, @counter.seen) and identical(@soak.profile, @plan.cycle)
  // **Every gap between temperatures is counted,** at its full length, and nothing else is.
  claim @gaps.are_those_in(@counter.seen, @plan.cycle.max_gap_seconds)
  // The gaps fit between the first reading and the latest temperature, so their total can't
  // overflow.
  claim if @counter.latest is some(point) {
    @began is some(began) and @gaps.total <= point.time - began
  }
  // **Each sample is as the readings and the decisions leave it.**
  claim every row, channel in @channels {
    identical(channel.fate(), fate_of(channel.subject(row, @plan), @readings, @applied))
  }
  // **The board follows the plan.** Each sample has one channel, with its own design's limits.
  claim @channels.map(channel => channel.name) == @plan.listed_samples()
  claim are_distinct(@plan.listed_samples())
  claim every channel in @channels { channel.follows(@plan) }
  claim identical(@counter.profile, @plan.cycle)
  // No sample is older than the test.
  claim every channel in @channels { channel.sample.seen_to_survive <= @counter.completed }
  claim @began == @readings.first()?.time and @time == @readings.last()?.time
  claim if @began is some(began) { @time is some(time) and began <= time }
  claim if @counter.latest is some(point) { @time is some(time) and point.time <= time }
  claim is_in_order(@applied + @pending)

// Whether just the decisions that the log has reached are in effect.
pub spec fn Board.is_up_to_date(self) -> Bool {
  (every decision in @applied { @time is some(time) and decision.after_reading <= time })
    and every decision in @pending {
      if @time is some(time) { decision.after_reading > time }
    }
}

pub spec fn Channel.subject(self, row: Int, test_plan: Plan) -> Subject {
  Subject {
    name: @name,
    column: row,
    max_ohms: @limit.max_ohms,
    max_rise_percent: @limit.max_rise_percent,
    bad_readings_to_fail: test_plan.bad_readings_to_fail,
    intermittent: test_plan.intermittent,
    cycle: test_plan.cycle,
  }
}

spec fn Channel.follows(self, test_plan: Plan) -> Bool {
  @design < test_plan.designs.size
    and test_plan.designs[@design].samples.has(@name)
    and identical(@limit.max_ohms, test_plan.designs[@design].max_ohms)
    and @limit.max_rise_percent == test_plan.designs[@design].max_rise_percent
    and @sample.bad_readings_to_fail == test_plan.bad_readings_to_fail
    and @sample.intermittent == test_plan.intermittent
    and (@ended is none) == (@sample.outcome is :running)
}

pub spec fn Channel.fate(self) -> Fate {
  Fate {
    outcome: @sample.outcome,
    failed_by: @sample.failed_by,
    age: @sample.age,
    seen_to_survive: @sample.seen_to_survive,
    bad_run: @sample.bad_run,
    events: @sample.events,
    faults_dismissed: @sample.faults_dismissed,
    ended: @ended,
    baseline: @limit.baseline,
    cycles_at_last_bad: @cycles_at_last_bad,
  }
}

pub fn Board.new(take test_plan: Plan, made: [Decision]) -> Board {
  proved require are_distinct(test_plan.listed_samples())

  claim identical(result.plan, test_plan)
  claim result.readings.is_empty() and result.applied.is_empty()
  claim result.pending == standing(made)

  var channels = List<Channel>()
  for index, design in test_plan.designs {
    // The channels so far are the samples of the designs so far.
    invariant channels.map(channel => channel.name)
      == test_plan.designs[..index].flat_map(design => design.samples)

    spec earlier = channels.map(channel => channel.name)
    for at, name in design.samples {
      invariant channels.map(channel => channel.name) == earlier + design.samples[..at]

      fresh = Sample.new(test_plan.bad_readings_to_fail, test_plan.intermittent)
      limit = Limit.new(design.max_ohms, design.max_rise_percent)
      channels.push(Channel { name, design: index, limit, sample: fresh })
    }
  }

  pending = decisions.in_effect(made)
  (counter, soak) = (Counter.new(test_plan.cycle), Soak.new(test_plan.cycle))
  Board { counter, soak, channels, plan: test_plan, pending }
}

pub fn Board.add(edit self, reading: Reading, place: Place) {
  proved require reading.resistances.size == @channels.size
  proved require if @time is some(latest) { latest < reading.time }
  proved require @is_up_to_date()

  claim identical(@readings, old @readings + [reading]) and identical(@plan, old @plan)

  // **No decision is lost or made up,** and each takes effect as soon as the log reaches it.
  claim @applied + @pending == old @applied + old @pending and @is_up_to_date()

  // **Removal is final.** No reading changes a removed sample's outcome or age.
  claim keeps_removals(old @channels, @channels)

  // **No reading changes a baseline,** and nor does a decision.
  claim keeps_baselines(old @channels, @channels)

  // A decision's own reading may be gone, if the log has been corrected since.
  while @pending.first() is some(next) and next.after_reading < reading.time {
    // Decisions only move from one list to the other.
    invariant @applied + @pending == old @applied + old @pending

    // Those in effect all come before this reading.
    invariant every decision in @applied { decision.after_reading < reading.time }
    invariant every decision in @pending {
      if @time is some(time) { decision.after_reading > time }
    }

    @apply_next()
  }

  @measure(reading)
  @place = place
  while @pending.first() is some(next) and next.after_reading == reading.time {
    invariant @applied + @pending == old @applied + old @pending

    // Only decisions made at this very reading are still due.
    invariant every decision in @applied { decision.after_reading <= reading.time }
    invariant every decision in @pending { decision.after_reading >= reading.time }

    @apply_next()
  }
}

// Puts a new decision into effect. The caller has checked that its sample is in the plan.
pub fn Board.apply(edit self, decision: Decision) {
  proved require @is_up_to_date() and @pending.is_empty() and @time == decision.after_reading

  claim keeps_removals(old @channels, @channels) and keeps_baselines(old @channels, @channels)

  // **It does what was decided** to the sample that it names, and changes nothing else.
  claim is_carried_out(decision, old @channels, @channels)
  claim identical(self, Board { ..old self, channels: @channels, applied: @applied })
  claim @applied == old @applied + [decision]

  @put_into_effect(decision)
}

fn Board.put_into_effect(edit self, decision: Decision) {
  proved require is_in_order(@applied + [decision] + @pending)
  proved require if @time is some(time) { time <= decision.after_reading }

  proof names_differ(@channels, @plan)
  carry_out(decision, edit @channels)
  @applied = proof_only(@applied + [decision])
}

fn carry_out(decision: Decision, edit channels: [Channel]) {
  edit channel = channels.first_where(channel => channel.name == decision.sample)
    else panic("a decision names a sample of the plan")

  match decision.action {
    :removed_intact | :unplugged_intact => {
      channel.sample.remove()
      channel.ended = decision.after_reading
    }
    :fault_dismissed => {
      channel.sample.dismiss_fault()
      if channel.sample.outcome is :running { channel.ended = none }
    }
  }
}

pub spec fn is_carried_out(decision: Decision, before: [Channel], after: [Channel]) -> Bool {
  after.size == before.size and every row, channel in before {
    if channel.name == decision.sample {
      identical(after[row].fate(), channel.fate().after_decision(decision))
    } else {
      identical(after[row], channel)
    }
  }
}

spec fn keeps_removals(before: [Channel], after: [Channel]) -> Bool {
  after.size == before.size and every i, channel in before {
    if channel.sample.outcome is :removed {
      after[i].sample.outcome is :removed and after[i].sample.age == channel.sample.age
    }
  }
}

spec fn keeps_baselines(before: [Channel], after: [Channel]) -> Bool {
  after.size == before.size and every i, channel in before {
    if channel.limit.baseline is not none { identical(after[i].limit, channel.limit) }
  }
}

fn Board.apply_next(edit self) {
  proved require @pending.first() is some(next)
    and (if @time is some(time) { time <= next.after_reading })

  claim @pending == (old @pending)[1..] and @applied == old @applied + [(old @pending)[0]]

  next = @pending.remove(0)
  if @place is some(place) { @places_reached[next.after_reading] = place }
  @put_into_effect(next)
}

fn Board.measure(edit self, reading: Reading) {
  proved require reading.resistances.size == @channels.size
  proved require if @time is some(latest) { latest < reading.time }
  proved require every decision in @applied { decision.after_reading < reading.time }

  // Each sample gets its own cell, judged by its own limit, and the count that this reading leaves.
  claim @channels.size == old @channels.size
  claim every row, before in old @channels {
    identical(
      @channels[row].fate(),
      before.fate().after_reading(
        before.subject(row, @plan),
        reading.resistances[row],
        reading.time,
        @counter.completed,
        reading.celsius is not none and ends_soaked(@plan.cycle, @counter.seen),
      ),
    )
  }

  if @began is none { @began = reading.time }
  @time = reading.time
  @readings = proof_only(@readings + [reading])
  var is_soaked = false
  if reading.celsius is some(celsius) {
    if @counter.latest is some(previous) {
      @gaps.add(previous.time, reading.time, @plan.cycle.max_gap_seconds)
    }

    point = Point { time: reading.time, celsius }
    @counter.add(point)
    is_soaked = @soak.add(point)
    @temperatures.push_back(celsius)
    if @temperatures.size > temperatures_kept { _ = @temperatures.pop_front() }
  }

  for index, edit channel in @channels {
    channel.measure(reading.resistances[index], reading.time, @counter.completed, is_soaked)
  }
}

// What the samples of one design contribute to its curve.
pub fn Board.lives(self, design: Size) -> List<Life> {
  // Each sample is there once, at its age, and only a failed one counts as a failure.
  claim every age: Size {
    result.count(life => life.age == age)
        == @channels.count(channel => channel.design == design and channel.sample.age == age)
      and result.count(life => life.age == age and life.has_failed) == @channels.count(
        channel => channel.design == design
          and channel.sample.age == age
          and channel.sample.outcome is :failed
      )
  }

  @channels
    .filter(channel => channel.design == design)
    .map(channel => Life { age: channel.sample.age, has_failed: channel.sample.outcome is :failed })
}

// The ages of one design's samples that have this outcome.
pub fn Board.ages(self, design: Size, outcome: Outcome) -> List<Size> {
  @channels
    .filter(channel => channel.design == design and channel.sample.outcome == outcome)
    .map(channel => channel.sample.age)
}

// How the latest reading looks, whatever has become of the sample.
pub fn Channel.verdict(self) -> Verdict? {
  claim result
    == verdict_on(@resistance, @limit.max_ohms, own_limit(@limit.baseline, @limit.max_rise_percent))

  match try @resistance {
    :ohms(ohms) if ohms <= @limit.ohms => :good
    :ohms(_) | :open => :bad
  }
}

fn Channel.measure(
  edit self,
  resistance: Resistance?,
  time: Moment,
  completed: Size,
  is_soaked: Bool,
) {
  proved require @sample.seen_to_survive <= completed

  @resistance = resistance
  verdict = @verdict() else return
  if verdict is :bad { @cycles_at_last_bad = completed }
  @sample.observe(verdict, completed)
  if @sample.outcome is :failed and @ended is none { @ended = time }
  if is_soaked
      and verdict is :good
      and @sample.outcome is not :removed
      and resistance is some(:ohms(ohms)) {
    @limit.offer_baseline(ohms)
  }
}

proof fn names_differ(channels: [Channel], test_plan: Plan) {
  require channels.map(channel => channel.name) == test_plan.listed_samples()
  require are_distinct(test_plan.listed_samples())

  claim every later in 0..channels.size {
    every earlier in 0..later { channels[earlier].name != channels[later].name }
  }
}
