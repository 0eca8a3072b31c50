// What the technicians have decided. The log and these decisions together determine every result.
import json { Json }

// `unplugged_intact` is the removal of a sample that the board had taken for failed.
pub table Action   | noun: Str   | applies_to_failed: Bool {
  removed_intact   | "removal"   | false
  fault_dismissed  | "dismissal" | true
  unplugged_intact | "removal"   | true
}

pub data Decision {
  sample: Text,
  action: Action,
  // The time of the latest reading when it was made, which is where it takes effect.
  after_reading: Moment,
  // These two are by the computer's clock. A decision that's undone stays on record.
  recorded: Moment,
  undone: Moment? = none,
}

data Saved { decisions: List<Decision> }
Saved is Json { is_saved = true }

pub fn encode(decisions: [Decision]) -> Text {
  json.pretty(json.encode(Saved { decisions })) + "\n"
}

pub fn decode(bytes: [u8]) -> List<Decision> { json.decode_saved<Saved>(bytes).decisions }
