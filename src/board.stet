// The whole test, as the readings so far leave it.
import ./cycles { Celsius, Counter, Point }
import ./plan { Plan }
import ./readings { Ohms, Reading, Resistance }
import ./sample { Outcome, Sample, Verdict }
import ./survival { Life }

// Enough to fill the width of a large terminal.
const temperatures_kept = 400

// One sample's place on the board. `design` is a position in the plan.
pub data Channel {
  name: Text,
  design: Size,
  max_ohms: Ohms,
  sample: Sample,
  resistance: Resistance? = none,
  // When its failure was confirmed or its removal recorded, by the log's clock.
  ended: Moment? = none,
}

pub type Board {
  pub readonly plan: Plan,
  pub readonly counter: Counter,
  pub readonly channels: List<Channel>,
  // The time of the latest reading.
  pub readonly time: Moment? = none,
  pub readonly temperatures: Deque<Celsius> = Deque(),
}

pub fn Board.new(take test_plan: Plan) -> Board {
  var channels = List<Channel>()
  for index, design in test_plan.designs {
    for name in design.samples {
      fresh = Sample.new(test_plan.bad_readings_to_fail)
      channels.push(Channel { name, design: index, max_ohms: design.max_ohms, sample: fresh })
    }
  }

  Board { counter: Counter.new(test_plan.cycle), channels, plan: test_plan }
}

pub fn Board.add(edit self, reading: Reading) {
  require reading.resistances.size == @channels.size

  @time = reading.time
  if reading.celsius is some(celsius) {
    @counter.add(Point { time: reading.time, celsius })
    @temperatures.push_back(celsius)
    if @temperatures.size > temperatures_kept { _ = @temperatures.pop_front() }
  }

  for index, edit channel in @channels {
    channel.measure(reading.resistances[index], reading.time, @counter.completed)
  }
}

// What the samples of one design contribute to its curve.
pub fn Board.lives(self, design: Size) -> List<Life> {
  // Each sample is there once, at its age, and only a failed one counts as a failure.
  claim every age: Size {
    result.count(life => life.age == age)
        == @channels.count(channel => channel.design == design and channel.sample.age == age)
      and result.count(life => life.age == age and life.has_failed) == @channels.count(
        channel => channel.design == design
          and channel.sample.age == age
          and channel.sample.outcome is :failed
      )
  }

  @channels
    .filter(channel => channel.design == design)
    .map(channel => Life { age: channel.sample.age, has_failed: channel.sample.outcome is :failed })
}

// The ages of one design's samples that have this outcome.
pub fn Board.ages(self, design: Size, outcome: Outcome) -> List<Size> {
  @channels
    .filter(channel => channel.design == design and channel.sample.outcome == outcome)
    .map(channel => channel.sample.age)
}

// How the latest reading looks, whatever has become of the sample.
pub fn Channel.verdict(self) -> Verdict? {
  match try @resistance {
    :ohms(ohms) if ohms <= @max_ohms => :good
    :ohms(_) | :open => :bad
  }
}

fn Channel.measure(edit self, resistance: Resistance?, time: Moment, completed: Size) {
  @resistance = resistance
  if @verdict() is some(verdict) { @sample.observe(verdict, completed) }
  if @sample.outcome is :failed and @ended is none { @ended = time }
}
