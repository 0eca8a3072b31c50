// The whole test, as the readings and decisions so far leave it.
import ./cycles { Celsius, Counter, Point }
import ./decisions { Decision }
import ./plan { Plan }
import ./readings { Ohms, Reading, Resistance }
import ./sample { Outcome, Sample, Verdict }
import ./survival { Life }

// Enough to fill the width of a large terminal.
const temperatures_kept = 400

// One sample's place on the board. `design` is a position in the plan.
pub data Channel {
  name: Text,
  design: Size,
  max_ohms: Ohms,
  sample: Sample,
  resistance: Resistance? = none,
  // When its failure was confirmed or its removal recorded, by the log's clock.
  ended: Moment? = none,
}

pub type Board {
  pub readonly plan: Plan,
  pub readonly counter: Counter,
  pub readonly channels: List<Channel>,
  // The time of the latest reading.
  pub readonly time: Moment? = none,
  pub readonly temperatures: Deque<Celsius> = Deque(),
  // Earlier runs' decisions that the log hasn't reached yet, in order.
  pub readonly pending: List<Decision>,
}

pub fn Board.new(take test_plan: Plan, made: [Decision]) -> Board {
  var channels = List<Channel>()
  for index, design in test_plan.designs {
    for name in design.samples {
      fresh = Sample.new(test_plan.bad_readings_to_fail)
      channels.push(Channel { name, design: index, max_ohms: design.max_ohms, sample: fresh })
    }
  }

  pending =
    made.filter(decision => decision.undone is none).sorted_by(decision => decision.after_reading)
  Board { counter: Counter.new(test_plan.cycle), channels, plan: test_plan, pending }
}

pub fn Board.add(edit self, reading: Reading) {
  require reading.resistances.size == @channels.size

  // **Removal is final.** No reading changes a removed sample's outcome or age.
  claim keeps_removals(old @channels, @channels)

  // A decision's own reading may be gone, if the log has been corrected since.
  while @pending.first() is some(next) and next.after_reading < reading.time { @apply_next() }
  @measure(reading)
  while @pending.first() is some(next) and next.after_reading == reading.time { @apply_next() }
}

// Puts a decision into effect. The caller has checked that its sample is in the plan.
pub fn Board.apply(edit self, decision: Decision) {
  claim keeps_removals(old @channels, @channels)

  edit channel = @channels.first_where(channel => channel.name == decision.sample)
    else panic("a decision names a sample of the plan")

  match decision.action {
    :removed_intact | :unplugged_intact => {
      channel.sample.remove()
      channel.ended = decision.after_reading
    }
    :fault_dismissed => {
      channel.sample.dismiss_fault()
      if channel.sample.outcome is :running { channel.ended = none }
    }
  }
}

spec fn keeps_removals(before: [Channel], after: [Channel]) -> Bool {
  after.size == before.size and every i, channel in before {
    if channel.sample.outcome is :removed {
      after[i].sample.outcome is :removed and after[i].sample.age == channel.sample.age
    }
  }
}

fn Board.apply_next(edit self) {
  next = @pending.remove(0)
  @apply(next)
}

fn Board.measure(edit self, reading: Reading) {
  @time = reading.time
  if reading.celsius is some(celsius) {
    @counter.add(Point { time: reading.time, celsius })
    @temperatures.push_back(celsius)
    if @temperatures.size > temperatures_kept { _ = @temperatures.pop_front() }
  }

  for index, edit channel in @channels {
    channel.measure(reading.resistances[index], reading.time, @counter.completed)
  }
}

// What the samples of one design contribute to its curve.
pub fn Board.lives(self, design: Size) -> List<Life> {
  // Each sample is there once, at its age, and only a failed one counts as a failure.
  claim every age: Size {
    result.count(life => life.age == age)
        == @channels.count(channel => channel.design == design and channel.sample.age == age)
      and result.count(life => life.age == age and life.has_failed) == @channels.count(
        channel => channel.design == design
          and channel.sample.age == age
          and channel.sample.outcome is :failed
      )
  }

  @channels
    .filter(channel => channel.design == design)
    .map(channel => Life { age: channel.sample.age, has_failed: channel.sample.outcome is :failed })
}

// The ages of one design's samples that have this outcome.
pub fn Board.ages(self, design: Size, outcome: Outcome) -> List<Size> {
  @channels
    .filter(channel => channel.design == design and channel.sample.outcome == outcome)
    .map(channel => channel.sample.age)
}

// How the latest reading looks, whatever has become of the sample.
pub fn Channel.verdict(self) -> Verdict? {
  match try @resistance {
    :ohms(ohms) if ohms <= @max_ohms => :good
    :ohms(_) | :open => :bad
  }
}

fn Channel.measure(edit self, resistance: Resistance?, time: Moment, completed: Size) {
  @resistance = resistance
  if @verdict() is some(verdict) { @sample.observe(verdict, completed) }
  if @sample.outcome is :failed and @ended is none { @ended = time }
}
