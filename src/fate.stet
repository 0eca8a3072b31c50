// The rules that the board is proved to follow for each sample. Nothing here is run.
import ./cycles { Point, Profile, cycles_in }
import ./decisions { Decision }
import ./limit { RisePercent, own_limit }
import ./readings { Ohms, Reading, Resistance }
import ./sample { Cause, Intermittent, Outcome, Verdict, recent }
import ./soak { ends_soaked }

// All that the readings and decisions have made of one sample.
pub spec data Fate {
  outcome: Outcome = :running,
  failed_by: Cause? = none,
  age: Int = 0,
  seen_to_survive: Int = 0,
  bad_run: Int = 0,
  // The age at which each run of bad readings began, since the last dismissal.
  events: List<Int> = [],
  faults_dismissed: Int = 0,
  ended: Moment? = none,
  baseline: Ohms? = none,
  cycles_at_last_bad: Int? = none,
}

// A reading is bad if the circuit is open or it's above either limit. A missing one is neither.
pub spec fn verdict_on(resistance: Resistance?, max_ohms: Ohms, own: Ohms?) -> Verdict? {
  match resistance {
    none => none
    some(:open) => :bad
    some(:ohms(ohms)) => if ohms > max_ohms or (own is some(limit) and ohms > limit) {
      :bad
    } else {
      :good
    }
  }
}

// What a reading does, if it was made at `time`, when `cycles` were complete. It's judged by the
// baseline that the sample had before it.
pub spec fn Fate.after_reading(
  self,
  sample: Subject,
  resistance: Resistance?,
  time: Moment,
  cycles: Int,
  is_soaked: Bool,
) -> Fate {
  verdict = verdict_on(resistance, sample.max_ohms, own_limit(@baseline, sample.max_rise_percent))
  judged = Fate {
    ..@after_verdict(sample, verdict, time, cycles),
    cycles_at_last_bad: if verdict is some(:bad) { cycles } else { @cycles_at_last_bad },
  }

  if sample.max_rise_percent is not none
      and @baseline is none
      and @outcome is not :removed
      and is_soaked
      and verdict is some(:good)
      and resistance is some(:ohms(ohms))
      and ohms > 0.0 {
    Fate { ..judged, baseline: ohms }
  } else {
    judged
  }
}

spec fn Fate.after_verdict(
  self,
  sample: Subject,
  verdict: Verdict?,
  time: Moment,
  cycles: Int,
) -> Fate {
  match (@outcome, verdict) {
    (:running, some(:good)) => Fate { ..self, age: cycles, seen_to_survive: cycles, bad_run: 0 }
    (:running, some(:bad)) => @after_bad_reading(sample, time)
    (:failed, some(:good)) => Fate { ..self, seen_to_survive: cycles }
    (:failed, some(:bad)) | (:removed, _) | (_, none) => self
  }
}

spec fn Fate.after_bad_reading(self, sample: Subject, time: Moment) -> Fate {
  events = if @bad_run == 0 { @events + [@age] } else { @events }
  counted = Fate { ..self, bad_run: @bad_run + 1, events }
  failed = Fate { ..counted, outcome: :failed, ended: time }
  if counted.bad_run >= sample.bad_readings_to_fail { return Fate { ..failed, failed_by: :run } }

  recent_events = recent(events, @age, sample.intermittent)
  if sample.intermittent is some(rule) and recent_events.size >= rule.events {
    return Fate { ..failed, failed_by: :events, age: recent_events[0] }
  }

  counted
}

// What a decision does to the sample that it names.
pub spec fn Fate.after_decision(self, decision: Decision) -> Fate {
  match decision.action {
    :removed_intact | :unplugged_intact => {
      Fate {
        ..self,
        outcome: :removed,
        failed_by: none,
        age: @seen_to_survive,
        ended: decision.after_reading,
      }
    }
    :fault_dismissed if @outcome is :removed => self
    :fault_dismissed => Fate {
      outcome: :running,
      failed_by: none,
      age: @seen_to_survive,
      seen_to_survive: @seen_to_survive,
      bad_run: 0,
      events: [],
      faults_dismissed: @faults_dismissed + if @outcome is :failed { 1 } else { 0 },
      ended: none,
      baseline: @baseline,
      cycles_at_last_bad: @cycles_at_last_bad,
    }
  }
}

// The fate of the sample in one column of these readings, given the decisions, in order of time.
// Each decision comes after every reading up to its own, and before the rest.
pub spec fn fate_of(sample: Subject, readings: [Reading], decisions: [Decision]) -> Fate {
  decreases readings.size + decisions.size

  if decisions.last() is some(decision) and not is_past(readings, decision) {
    before = fate_of(sample, readings, decisions[..decisions.size - 1])
    return if decision.sample == sample.name { before.after_decision(decision) } else { before }
  }

  reading = readings.last() else return Fate {}
  fate_of(sample, readings[..readings.size - 1], decisions).after_reading(
    sample,
    if 0 <= sample.column < reading.resistances.size {
      reading.resistances[sample.column]
    } else {
      none
    },
    reading.time,
    cycles_in(sample.cycle, points_in(readings)),
    reading.celsius is not none and ends_soaked(sample.cycle, points_in(readings)),
  )
}

// What the plan says about one sample. `column` is its place in each reading.
pub spec data Subject {
  name: Text,
  column: Int,
  max_ohms: Ohms,
  max_rise_percent: RisePercent?,
  bad_readings_to_fail: Int,
  intermittent: Intermittent?,
  cycle: Profile,
}

spec fn is_past(readings: [Reading], decision: Decision) -> Bool {
  readings.last() is some(reading) and reading.time > decision.after_reading
}

// Every temperature that was read, with its time.
pub spec fn points_in(readings: [Reading]) -> [Point] {
  reading = readings.last() else return []
  earlier = points_in(readings[..readings.size - 1])
  if reading.celsius is some(celsius) {
    earlier + [Point { time: reading.time, celsius }]
  } else {
    earlier
  }
}
