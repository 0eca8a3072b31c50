// A simulated chamber and logger. It writes the same files as a lab would, so the board runs
// exactly as it does on a real test.
import io
import random
import ./app
import ./headings
import ./plan

const plan_json: [u8] = embed "demo_plan.json"

// A row is a minute, so this is about one cycle a second.
pub const tick = 200ms
const rows_per_tick = 9

const ramp_rows = 10
const hold_rows = 13
const rows_per_cycle = 2 * (ramp_rows + hold_rows)
const total_cycles = 120

// Every so often, the chamber doesn't get cold enough.
const weak_cycle_period = 25

// Each design's Weibull scale, in cycles.
const typical_lives = [40.0, 80.0, 190.0]
const weibull_shape = 3.0

// A loose connector opens this sample's circuit for one cycle.
const loose_sample = 26
const loose_cycle = 8

data Joint { life: F64, ohms: F64 }

pub type Rig { log: Path, start: Moment, joints: List<Joint>, rng: random.Rng, row: Size = 0 }

// The folder has to be new or empty, so that made-up readings never get into a real test.
pub fn Rig.set_up(folder: Path, start: Moment) -> Rig {
  claim never uses files except [files.read, io.save_new]
  claim if succeeds {
    last io.list_names(listed) returned names and listed == folder and names.is_empty()
  }

  if not io.list_names(folder).is_empty() { fail io.error(folder, :not_empty) }

  demo_plan = plan.parse(plan_json) catch e { panic("the demo's plan is valid: {e}") }
  var rng = random.new(7), joints = List<Joint>()
  for index, design in demo_plan.designs {
    for _ in design.samples {
      life = typical_lives[index] * (-(1.0 - rng.float()).ln()).pow(1.0 / weibull_shape)
      joints.push(Joint { life, ohms: 0.9 + 0.1 * rng.float() })
    }
  }

  names = demo_plan.sample_names().join(",")
  log: Path = "{folder}/{app.log_file}"
  io.save_new("{folder}/{app.plan_file}", plan_json)
  io.save_new(log, "{headings.time_column},{headings.temperature_column},{names}\n")
  Rig { log, start, joints, rng }
}

pub fn Rig.is_finished(self) -> Bool { @row >= total_cycles * rows_per_cycle }

// Logs the next few minutes.
pub fn Rig.advance(edit self) {
  claim never uses files except [io.append_lines]
  claim before io.append_lines(path, _) { path == old @log }

  var rows = ""
  for row in @row..@row + rows_per_tick { rows.add(@measure(row)) }
  io.append_lines(@log, rows)
  @row += rows_per_tick
}

fn Rig.measure(edit self, row: Size) -> Text {
  celsius = set_point(row) + 0.4 * @rng.normal()
  cycles = F64(row) / F64(rows_per_cycle)
  var line = "{@start + 1m * row},{celsius.to_fixed(1)}"
  for index, joint in @joints {
    is_loose = index == loose_sample and row / rows_per_cycle == loose_cycle

    // Every other joint flickers for its last few cycles. The rest only rise until they crack
    // through.
    flickers = index % 2 == 0
    is_flickering = flickers and cycles > joint.life - 10.0 and @rng.chance(0.015)
    if is_loose or is_flickering or cycles > joint.life {
      line.add(",open")
    } else {
      wear = (if flickers { 0.1 } else { 0.3 }) * (cycles / joint.life).powi(4)
      line.add(",{(joint.ohms * (1.0 + 0.0004 * (celsius - 25.0) + wear)).to_fixed(4)}")
    }
  }

  line + "\n"
}

fn set_point(row: Size) -> F64 {
  is_weak = (row / rows_per_cycle + 1) % weak_cycle_period == 0
  (hot, cold) = (128.0, if is_weak { -33.0 } else { -43.0 })
  half = ramp_rows + hold_rows
  (from, to) = if row % rows_per_cycle < half { (cold, hot) } else { (hot, cold) }
  from + (to - from) * F64(min(row % half + 1, ramp_rows)) / F64(ramp_rows)
}
