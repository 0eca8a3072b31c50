// The state of the interface.
import ./plan { Plan }

pub data App { plan: Plan, selected: Size = 0 }

pub fn App.new(take test_plan: Plan) -> App { App { plan: test_plan } }
