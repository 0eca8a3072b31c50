// What has become of one sample, from its readings and the technicians' decisions.

pub type Outcome = running | failed | removed

pub type Verdict = good | bad

pub type RunLength = Size where it >= 1

// An event is a run of bad readings, however short. A sample fails once it has this many whose ages
// are at most `within_cycles` below its own.
pub data Intermittent { events: EventCount, within_cycles: Window }

pub type EventCount = Int where it >= 2
pub type Window = Int where it >= 1

// Which rule confirmed a failure.
pub type Cause = run | events

pub type Sample {
  pub readonly bad_readings_to_fail: RunLength,
  pub readonly intermittent: Intermittent?,
  pub readonly outcome: Outcome = :running,
  pub readonly failed_by: Cause? = none,
  // The cycles that were complete at its last good reading before any removal, even one made while
  // it stood as failed. A sample that's unplugged or unmeasured therefore gains none.
  pub readonly seen_to_survive: Size = 0,
  // The same, except that it's the age of the failure for as long as one stands.
  pub readonly age: Size = 0,
  pub readonly bad_run: Size = 0,
  pub readonly faults_dismissed: Size = 0,
  // The ages of its recent events, earliest first. They stay as they are once it isn't running.
  pub readonly recent_events: List<Size> = [],
  // For the proof: its readings on test since the start or the last dismissal, and the ages of all
  // the events among them.
  verdicts: ProofOnly<List<Verdict>> = proof_only([]),
  pub readonly events: ProofOnly<List<Int>> = proof_only([]),
}
  // **A failure takes a full run of bad readings or a full set of recent events,** and either
  // always confirms one.
  claim ends_in_bad_run(@verdicts, @bad_run)
  claim (@outcome is :failed) == (@failed_by is not none)
  claim if @failed_by is some(:run) { @bad_run == @bad_readings_to_fail }
  claim if @failed_by is some(:events) {
    @intermittent is some(rule) and @recent_events.size == rule.events
  }
  claim if @outcome is :running {
    @bad_run < @bad_readings_to_fail
      and @recent_events == recent(@events, @age, @intermittent)
      and if @intermittent is some(rule) { @recent_events.size < rule.events }
  }
  // **A failure by events has the age of the earliest.**
  claim if @failed_by is some(:events) { @recent_events.first() == @age }
  claim @recent_events.is_sorted() and every age in @recent_events { age <= @seen_to_survive }
  // **No survived cycle is lost, and none is made up,** unless a failure stands.
  claim if @outcome is not :failed { @age == @seen_to_survive }
  claim @age <= @seen_to_survive
  // **A failure that stands keeps its age.**
  claim every method {
    if old @outcome is :failed and @outcome is :failed { @age == old @age }
  }
  // **Removal is final.** Nothing changes a removed sample's outcome or age.
  claim every method {
    if old @outcome is :removed { @outcome is :removed and @age == old @age }
  }

// Whether exactly the last `length` verdicts are bad.
spec fn ends_in_bad_run(verdicts: [Verdict], length: Int) -> Bool {
  start = verdicts.size - length
  0 <= start <= verdicts.size
    and (start == 0 or verdicts[start - 1] is :good)
    and every i in start..verdicts.size { verdicts[i] is :bad }
}

// Those of these events that are recent for a sample of this age. With no rule, none is.
pub spec fn recent(events: [Int], age: Int, intermittent: Intermittent?) -> [Int] {
  rule = intermittent else return []
  events.filter(event => age - event <= rule.within_cycles)
}

pub fn Sample.new(bad_readings_to_fail: RunLength, intermittent: Intermittent?) -> Sample {
  Sample { bad_readings_to_fail, intermittent }
}

// Whether it's running, and has recent events.
pub fn Sample.is_flickering(self) -> Bool { @outcome is :running and not @recent_events.is_empty() }

// Takes a reading that was made when `cycles` were complete.
pub fn Sample.observe(edit self, verdict: Verdict, cycles: Size) {
  proved require @seen_to_survive <= cycles

  claim @seen_to_survive
    == if verdict is :good and old @outcome is not :removed { cycles } else { old @seen_to_survive }
  claim if old @outcome is :running {
    @verdicts == old @verdicts + [verdict]
      and @outcome is not :removed
      and if @failed_by is not some(:events) {
        @age == if verdict is :good { cycles } else { old @age }
      }
  } else {
    identical(self, Sample { ..old self, seen_to_survive: @seen_to_survive })
  }

  if verdict is :good and @outcome is not :removed { @seen_to_survive = cycles }
  if @outcome is not :running { return }
  @verdicts = proof_only(@verdicts + [verdict])
  match verdict {
    :good => {
      proof stay_old(@events, @age, cycles, @intermittent)
      (@age, @bad_run) = (cycles, 0)
      if @intermittent is some(rule) { rule.forget_old(edit @recent_events, cycles) }
    }
    :bad => {
      if @bad_run == 0 {
        @events = proof_only(@events + [@age])
        if @intermittent is not none { @recent_events.push(@age) }
      }

      @bad_run += 1
      if @bad_run == @bad_readings_to_fail {
        (@outcome, @failed_by) = (:failed, :run)
      } else if @intermittent is some(rule) and @recent_events.size == rule.events {
        (@outcome, @failed_by, @age) = (:failed, :events, @recent_events[0])
      }
    }
  }
}

// This is asked at every good reading, and it's seldom that even the earliest event is too old.
fn Intermittent.forget_old(self, edit events: List<Size>, age: Size) {
  proved require events.is_sorted()

  claim events == recent(old events, age, self)

  if events.first() is some(earliest) and age - earliest > @within_cycles {
    events.retain(event => age - event <= @within_cycles)
  }
}

// Records that the sample came out intact. That overrides bad readings, which unplugging it causes.
pub fn Sample.remove(edit self) {
  claim @outcome is :removed and @seen_to_survive == old @seen_to_survive

  (@outcome, @failed_by, @age) = (:removed, none, @seen_to_survive)
}

// Puts a failed sample back on test, since its bad readings came from the fixture. It may not
// have failed yet, if the plan or the log has changed since the decision was saved.
pub fn Sample.dismiss_fault(edit self) {
  claim @seen_to_survive == old @seen_to_survive
  claim @faults_dismissed == old @faults_dismissed + if old @outcome is :failed { 1 } else { 0 }

  // **A dismissal covers every bad reading before it,** so a failure takes a whole new run, or a
  // whole new set of events.
  claim if old @outcome is not :removed {
    @outcome is :running and @verdicts.is_empty() and @events.is_empty()
  } else {
    identical(self, old self)
  }

  if @outcome is :removed { return }
  if @outcome is :failed { @faults_dismissed += 1 }
  (@outcome, @failed_by, @age) = (:running, none, @seen_to_survive)
  (@bad_run, @recent_events) = (0, [])
  @verdicts = proof_only([])
  @events = proof_only([])
}

// An event that's too old never becomes recent again, so it can be forgotten.
proof fn stay_old(events: [Int], age: Int, later: Int, intermittent: Intermittent?) {
  require age <= later

  claim recent(recent(events, age, intermittent), later, intermittent)
    == recent(events, later, intermittent)

  if events.size > 0 {
    stay_old(events[..events.size - 1], age, later, intermittent)
  }
}
