// The rules that the board is proved to follow for each sample. Nothing here is run.
import ./decisions { Decision }
import ./readings { Ohms, Resistance }
import ./sample { Outcome, Verdict }

// All that the readings and decisions have made of one sample.
pub spec data Fate {
  outcome: Outcome = :running,
  age: Int = 0,
  seen_to_survive: Int = 0,
  bad_run: Int = 0,
  faults_dismissed: Int = 0,
  ended: Moment? = none,
}

// A reading is bad if the circuit is open or it's above the limit. A missing one is neither.
pub spec fn verdict_on(resistance: Resistance?, max_ohms: Ohms) -> Verdict? {
  match resistance {
    none => none
    some(:open) => :bad
    some(:ohms(ohms)) => if ohms > max_ohms { :bad } else { :good }
  }
}

// What a reading does, if it was made at `time`, when `cycles` were complete.
pub spec fn Fate.after_reading(
  self,
  verdict: Verdict?,
  time: Moment,
  cycles: Int,
  bad_readings_to_fail: Int,
) -> Fate {
  match (@outcome, verdict) {
    (:running, some(:good)) => Fate { ..self, age: cycles, seen_to_survive: cycles, bad_run: 0 }
    (:running, some(:bad)) if @bad_run + 1 < bad_readings_to_fail => {
      Fate { ..self, bad_run: @bad_run + 1 }
    }
    (:running, some(:bad)) => Fate { ..self, bad_run: @bad_run + 1, outcome: :failed, ended: time }
    (:failed, some(:good)) => Fate { ..self, seen_to_survive: cycles }
    (:failed, some(:bad)) | (:removed, _) | (_, none) => self
  }
}

// What a decision does to the sample that it names.
pub spec fn Fate.after_decision(self, decision: Decision) -> Fate {
  match decision.action {
    :removed_intact | :unplugged_intact => {
      Fate { ..self, outcome: :removed, age: @seen_to_survive, ended: decision.after_reading }
    }
    :fault_dismissed if @outcome is :removed => self
    :fault_dismissed => Fate {
      outcome: :running,
      age: @seen_to_survive,
      seen_to_survive: @seen_to_survive,
      bad_run: 0,
      faults_dismissed: @faults_dismissed + if @outcome is :failed { 1 } else { 0 },
      ended: none,
    }
  }
}
