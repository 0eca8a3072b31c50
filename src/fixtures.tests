// A small test plan that the other tests share.
import ./plan { Plan }

pub const plan_json = """
  \{
    "name": "Trial",
    "cycle": \{"hot_celsius": 125, "cold_celsius": -40, "dwell_seconds": 120, "max_gap_seconds": 90},
    "designs": [
      \{"name": "Lead", "samples": ["A1", "A2"]},
      \{"name": "Tin", "samples": ["B1", "B2"]}
    ]
  }
  """

pub fn small_plan() -> Plan {
  plan.parse(plan_json) catch e { panic("the plan is valid: {e}") }
}
