// The whole test, as the readings and decisions so far leave it.
import ./cycles { Celsius, Counter, Point }
import ./decisions { Decision }
import ./fate { Fate, verdict_on }
import ./plan { Plan, are_distinct }
import ./readings { Ohms, Reading, Resistance }
import ./sample { Outcome, Sample, Verdict }
import ./survival { Life }

// Enough to fill the width of a large terminal.
const temperatures_kept = 400

// One sample's place on the board. `design` is a position in the plan.
pub data Channel {
  name: Text,
  design: Size,
  max_ohms: Ohms,
  sample: Sample,
  resistance: Resistance? = none,
  // When its failure was confirmed or its removal recorded, by the log's clock.
  ended: Moment? = none,
}

pub type Board {
  pub readonly plan: Plan,
  pub readonly counter: Counter,
  pub readonly channels: List<Channel>,
  // The time of the latest reading.
  pub readonly time: Moment? = none,
  pub readonly temperatures: Deque<Celsius> = Deque(),
  // Earlier runs' decisions that the log hasn't reached yet, in order.
  pub readonly pending: List<Decision>,
}
  // **The board follows the plan.** Each sample has one channel, with its own design's limit.
  claim @channels.map(channel => channel.name) == @plan.listed_samples()
  claim are_distinct(@plan.listed_samples())
  claim every channel in @channels { channel.follows(@plan) }
  claim identical(@counter.profile, @plan.cycle)

spec fn Channel.follows(self, test_plan: Plan) -> Bool {
  @design < test_plan.designs.size
    and test_plan.designs[@design].samples.has(@name)
    and identical(@max_ohms, test_plan.designs[@design].max_ohms)
    and @sample.bad_readings_to_fail == test_plan.bad_readings_to_fail
    and (@ended is none) == (@sample.outcome is :running)
}

pub spec fn Channel.fate(self) -> Fate {
  Fate {
    outcome: @sample.outcome,
    age: @sample.age,
    seen_to_survive: @sample.seen_to_survive,
    bad_run: @sample.bad_run,
    faults_dismissed: @sample.faults_dismissed,
    ended: @ended,
  }
}

pub fn Board.new(take test_plan: Plan, made: [Decision]) -> Board {
  proved require are_distinct(test_plan.listed_samples())

  claim identical(result.plan, test_plan)
  claim every channel in result.channels { channel.fate() == Fate {} }

  var channels = List<Channel>()
  for index, design in test_plan.designs {
    invariant channels.map(channel => channel.name)
      == test_plan.designs[..index].flat_map(design => design.samples)

    spec earlier = channels.map(channel => channel.name)
    for at, name in design.samples {
      invariant channels.map(channel => channel.name) == earlier + design.samples[..at]

      fresh = Sample.new(test_plan.bad_readings_to_fail)
      channels.push(Channel { name, design: index, max_ohms: design.max_ohms, sample: fresh })
    }
  }

  pending =
    made.filter(decision => decision.undone is none).sorted_by(decision => decision.after_reading)
  Board { counter: Counter.new(test_plan.cycle), channels, plan: test_plan, pending }
}

pub fn Board.add(edit self, reading: Reading) {
  require reading.resistances.size == @channels.size

  // **Removal is final.** No reading changes a removed sample's outcome or age.
  claim keeps_removals(old @channels, @channels)

  // A decision's own reading may be gone, if the log has been corrected since.
  while @pending.first() is some(next) and next.after_reading < reading.time { @apply_next() }
  @measure(reading)
  while @pending.first() is some(next) and next.after_reading == reading.time { @apply_next() }
}

// Puts a decision into effect. The caller has checked that its sample is in the plan.
pub fn Board.apply(edit self, decision: Decision) {
  claim keeps_removals(old @channels, @channels)

  // **It does what was decided** to the sample that it names, and changes nothing else.
  claim identical(self, Board { ..old self, channels: @channels })
  claim every row, before in old @channels {
    if before.name == decision.sample {
      @channels[row].fate() == before.fate().after_decision(decision)
    } else {
      identical(@channels[row], before)
    }
  }

  edit channel = @channels.first_where(channel => channel.name == decision.sample)
    else panic("a decision names a sample of the plan")

  match decision.action {
    :removed_intact | :unplugged_intact => {
      channel.sample.remove()
      channel.ended = decision.after_reading
    }
    :fault_dismissed => {
      channel.sample.dismiss_fault()
      if channel.sample.outcome is :running { channel.ended = none }
    }
  }
}

spec fn keeps_removals(before: [Channel], after: [Channel]) -> Bool {
  after.size == before.size and every i, channel in before {
    if channel.sample.outcome is :removed {
      after[i].sample.outcome is :removed and after[i].sample.age == channel.sample.age
    }
  }
}

fn Board.apply_next(edit self) {
  next = @pending.remove(0)
  @apply(next)
}

fn Board.measure(edit self, reading: Reading) {
  require reading.resistances.size == @channels.size

  // Each sample gets its own cell, judged by its own limit, and the count that this reading leaves.
  claim @channels.size == old @channels.size
  claim every row, before in old @channels {
    @channels[row].fate() == before.fate().after_reading(
      verdict_on(reading.resistances[row], before.max_ohms),
      reading.time,
      @counter.completed,
      @plan.bad_readings_to_fail,
    )
  }

  @time = reading.time
  if reading.celsius is some(celsius) {
    @counter.add(Point { time: reading.time, celsius })
    @temperatures.push_back(celsius)
    if @temperatures.size > temperatures_kept { _ = @temperatures.pop_front() }
  }

  for index, edit channel in @channels {
    channel.measure(reading.resistances[index], reading.time, @counter.completed)
  }
}

// What the samples of one design contribute to its curve.
pub fn Board.lives(self, design: Size) -> List<Life> {
  // Each sample is there once, at its age, and only a failed one counts as a failure.
  claim every age: Size {
    result.count(life => life.age == age)
        == @channels.count(channel => channel.design == design and channel.sample.age == age)
      and result.count(life => life.age == age and life.has_failed) == @channels.count(
        channel => channel.design == design
          and channel.sample.age == age
          and channel.sample.outcome is :failed
      )
  }

  @channels
    .filter(channel => channel.design == design)
    .map(channel => Life { age: channel.sample.age, has_failed: channel.sample.outcome is :failed })
}

// The ages of one design's samples that have this outcome.
pub fn Board.ages(self, design: Size, outcome: Outcome) -> List<Size> {
  @channels
    .filter(channel => channel.design == design and channel.sample.outcome == outcome)
    .map(channel => channel.sample.age)
}

// How the latest reading looks, whatever has become of the sample.
pub fn Channel.verdict(self) -> Verdict? {
  claim result == verdict_on(@resistance, @max_ohms)

  match try @resistance {
    :ohms(ohms) if ohms <= @max_ohms => :good
    :ohms(_) | :open => :bad
  }
}

fn Channel.measure(edit self, resistance: Resistance?, time: Moment, completed: Size) {
  @resistance = resistance
  if @verdict() is some(verdict) { @sample.observe(verdict, completed) }
  if @sample.outcome is :failed and @ended is none { @ended = time }
}
