// What the technicians have decided. The log and these decisions together determine every result.
import json { Json }
import ./places { Place }

// `unplugged_intact` is the removal of a sample that the board had taken for failed.
pub table Action   | noun: Str   | applies_to_failed: Bool {
  removed_intact   | "removal"   | false
  fault_dismissed  | "dismissal" | true
  unplugged_intact | "removal"   | true
}

pub data Decision {
  sample: Text,
  action: Action,
  // The time of the latest reading when it was made, which is where it takes effect.
  after_reading: Moment,
  // These two are by the computer's clock. A decision that's undone stays on record.
  recorded: Moment,
  undone: Moment? = none,
  // Where that reading was in the log. Earlier releases didn't save this.
  place: Place? = none,
}

data Saved { decisions: List<Decision> }
Saved is Json { is_saved = true }

pub fn encode(decisions: [Decision]) -> Text {
  json.pretty(json.encode(Saved { decisions })) + "\n"
}

pub fn decode(bytes: [u8]) -> List<Decision> { json.decode_saved<Saved>(bytes).decisions }

// The decisions that haven't been undone, in order of time. Ties stay in the order they were made.
pub fn in_effect(made: [Decision]) -> List<Decision> {
  claim result == standing(made)

  var ordered = List<Decision>()
  for decision in made {
    if decision.undone is not none { continue }
    later = ordered.find_where(other => other.after_reading > decision.after_reading)
    ordered.insert(later else ordered.size, decision)
  }

  ordered
}

// How many of the decisions that stood before no longer do. Two are the same if they have the same
// sample, action and reading.
pub fn count_dropped(before: [Decision], after: [Decision]) -> Size {
  var unmatched = in_effect(after), dropped: Size = 0
  for decision in in_effect(before) {
    kept = unmatched.find_where(
      other => Decision { ..other, recorded: decision.recorded, place: decision.place } == decision
    )
    if kept is some(at) { _ = unmatched.remove(at) } else { dropped += 1 }
  }

  dropped
}

pub spec fn standing(made: [Decision]) -> [Decision] {
  claim is_in_order(result)

  // **None is lost or made up.**
  claim every decision: Decision {
    result.count_of(decision) == if decision.undone is none { made.count_of(decision) } else { 0 }
  }

  last = made.last() else return []
  earlier = standing(made[..made.size - 1])
  if last.undone is not none { return earlier }
  at = earlier.find_where(other => other.after_reading > last.after_reading) else earlier.size
  earlier[..at] + [last] + earlier[at..]
}

pub spec fn is_in_order(decisions: [Decision]) -> Bool {
  every later in 0..decisions.size {
    every earlier in 0..later {
      decisions[earlier].after_reading <= decisions[later].after_reading
    }
  }
}

pub proof fn undone_is_ignored(made: [Decision], at: Int, now: Moment) {
  require 0 <= at < made.size

  claim standing(made.with_item_at(at, Decision { ..made[at], undone: now }))
    == standing(made.without(at))

  if at < made.size - 1 { undone_is_ignored(made[..made.size - 1], at, now) }
}

// **What's saved reads back exactly.**
pub proof fn reads_back(made: List<Decision>) { claim decode(encode(made)) == made }
