// What has become of one sample, from its readings and the technicians' decisions.

pub type Outcome = running | failed | removed

pub type Verdict = good | bad

pub type RunLength = Size where it >= 1

pub type Sample {
  pub readonly bad_readings_to_fail: RunLength,
  pub readonly outcome: Outcome = :running,
  // The cycles that were complete at its last good reading before any removal, even one made while
  // it stood as failed. A sample that's unplugged or unmeasured therefore gains none.
  pub readonly seen_to_survive: Size = 0,
  // The same, except that it stays where it was for as long as a failure stands.
  pub readonly age: Size = 0,
  pub readonly bad_run: Size = 0,
  pub readonly faults_dismissed: Size = 0,
  // For the proof: its readings on test, since the start or the last dismissal.
  verdicts: ProofOnly<List<Verdict>> = proof_only([]),
}
  // **A failure takes the required run of bad readings,** and such a run always confirms one.
  claim ends_in_bad_run(@verdicts, @bad_run)
  claim if @outcome is :failed { @bad_run == @bad_readings_to_fail }
  claim if @outcome is :running { @bad_run < @bad_readings_to_fail }
  // **No survived cycle is lost, and none is made up,** unless a failure stands.
  claim if @outcome is not :failed { @age == @seen_to_survive }
  // **A failure that stands keeps its age.**
  claim every method {
    if old @outcome is :failed and @outcome is :failed { @age == old @age }
  }
  // **Removal is final.** Nothing changes a removed sample's outcome or age.
  claim every method {
    if old @outcome is :removed { @outcome is :removed and @age == old @age }
  }

// Whether exactly the last `length` verdicts are bad.
spec fn ends_in_bad_run(verdicts: [Verdict], length: Int) -> Bool {
  start = verdicts.size - length
  0 <= start <= verdicts.size
    and (start == 0 or verdicts[start - 1] is :good)
    and every i in start..verdicts.size { verdicts[i] is :bad }
}

pub fn Sample.new(bad_readings_to_fail: RunLength) -> Sample { Sample { bad_readings_to_fail } }

// Takes a reading that was made when `cycles` were complete.
pub fn Sample.observe(edit self, verdict: Verdict, cycles: Size) {
  claim @seen_to_survive
    == if verdict is :good and old @outcome is not :removed { cycles } else { old @seen_to_survive }
  claim if old @outcome is :running {
    @verdicts == old @verdicts + [verdict]
      and @outcome is not :removed
      and @age == if verdict is :good { cycles } else { old @age }
  } else {
    identical(self, Sample { ..old self, seen_to_survive: @seen_to_survive })
  }

  if verdict is :good and @outcome is not :removed { @seen_to_survive = cycles }
  if @outcome is not :running { return }
  @verdicts = proof_only(@verdicts + [verdict])
  match verdict {
    :good => (@age, @bad_run) = (cycles, 0)
    :bad => {
      @bad_run += 1
      if @bad_run == @bad_readings_to_fail { @outcome = :failed }
    }
  }
}

// Records that the sample came out intact. That overrides bad readings, which unplugging it causes.
pub fn Sample.remove(edit self) {
  claim @outcome is :removed and @seen_to_survive == old @seen_to_survive

  (@outcome, @age) = (:removed, @seen_to_survive)
}

// Puts a failed sample back on test, since its bad readings came from the fixture. It may not
// have failed yet, if the plan or the log has changed since the decision was saved.
pub fn Sample.dismiss_fault(edit self) {
  claim @seen_to_survive == old @seen_to_survive
  claim @faults_dismissed == old @faults_dismissed + if old @outcome is :failed { 1 } else { 0 }

  // **A dismissal covers every bad reading before it,** so a failure takes a whole new run.
  claim if old @outcome is not :removed {
    @outcome is :running and @verdicts.is_empty()
  } else {
    identical(self, old self)
  }

  if @outcome is :removed { return }
  if @outcome is :failed { @faults_dismissed += 1 }
  (@outcome, @age, @bad_run) = (:running, @seen_to_survive, 0)
  @verdicts = proof_only([])
}
