// The table of samples, with each one's latest reading, age and state.
import extra/term_ui as ui
import extra/tui { Style }
import ./board { Board, Channel }
import ./plan { Plan }
import ./sample { Sample }
import ./styles

// Goes before the state of a running sample that has recent events.
const event_mark = "~"

// A crack may read good for part of every cycle. Once the count is this far past a sample's latest
// bad reading, a whole cycle has gone by without one.
const cycles_to_suspect_fixture = 2

fn columns(test_plan: Plan) -> [ui.TableColumn; 5] {
  state_width = if test_plan.intermittent is none { 8 } else { 8 + event_mark.size }
  [
    ui.TableColumn { title: "Sample" },
    ui.TableColumn { title: "Design" },
    ui.TableColumn { title: "Ohms", width: :fixed(6), align: :right },
    ui.TableColumn { title: "Age", width: :fixed(5), align: :right },
    ui.TableColumn { title: "State", width: :fixed(state_width) },
  ]
}

pub fn show(test_board: Board, edit selected: Size, width: ui.Length) {
  channels = test_board.channels
  ui.panel(title(channels), width: width, () => {
    selected = ui.table_list(
      "samples",
      columns(test_board.plan),
      channels.size,
      selected,
      (row, column) => { cell(test_board, channels[row], column) },
    )

    if ui.is_pressed(:char('n'), help: "next alarm") { selected = next_alarm(channels, selected) }
  })
}

// A line about the selected sample, and a second if the plan has more ways to catch a crack. Every
// sample then has one, even if it's blank, so that the panels keep their size.
pub fn details(test_board: Board, selected: Size) -> List<Text> {
  channel = test_board.channels[selected]
  has_more = test_board.plan.intermittent is not none
    or test_board.plan.designs.any(design => design.max_rise_percent is not none)
  line = summary(channel, test_board.counter.completed)
  if has_more { [line, signs(channel)] } else { [line] }
}

// A sentence about a running sample's recent events, if it has any.
pub fn events_note(joint: Sample) -> Text? {
  if not joint.is_flickering() { return none }
  count = joint.recent_events.size.with_noun("event", "events")
  "It has {count} of {(try joint.intermittent).events} needed to fail."
}

fn signs(channel: Channel) -> Text {
  if channel.sample.failed_by is some(:events) and channel.sample.intermittent is some(rule) {
    return "It's intermittent: {rule.events} events within {styles.cycles(rule.within_cycles)}."
  }

  [baseline_note(channel), events_note(channel.sample)].filter_map(note => note).join(" ")
}

fn baseline_note(channel: Channel) -> Text? {
  if channel.sample.outcome is not :running or channel.limit.max_rise_percent is none {
    return none
  }

  ohms = channel.limit.baseline else return "It has no baseline yet."
  "Its baseline is {ohms} ohms."
}

fn summary(channel: Channel, completed: Size) -> Text {
  age = styles.cycles(channel.sample.age)
  ended = if channel.ended is some(moment) { styles.timestamp(moment) } else { "" }
  match channel.sample.outcome {
    :running =>
      "{channel.name} has survived {age}. Readings above {channel.limit.ohms} ohms are bad."
    :removed => "{channel.name} was removed intact after {age}, on {ended}."
    :failed if is_fixture_suspect(channel, completed) => {
      "{channel.name} failed after {age}, but reads good now. Check its fixture."
    }
    :failed => "{channel.name} failed after {age}, confirmed on {ended}."
  }
}

fn is_fixture_suspect(channel: Channel, completed: Size) -> Bool {
  channel.sample.failed_by == :run
    and channel.verdict() == :good
    and channel.cycles_at_last_bad is some(cycles)
    and completed - cycles >= cycles_to_suspect_fixture
}

// The newest failure is named, since its row may be out of sight.
fn title(channels: [Channel]) -> Text {
  failed = channels.filter(channel => channel.sample.outcome is :failed)
  newest = failed.max_by(channel => channel.ended else Moment.epoch()) else return "Samples"
  "Samples: {failed.size} failed, latest {newest.name}"
}

fn cell(test_board: Board, channel: Channel, column: Size) {
  match column {
    0 => ui.label(channel.name)
    1 => ui.label(
      test_board.plan.designs[channel.design].name,
      style: styles.of_design(channel.design),
    )
    2 => ui.label(resistance(channel), align: :right)
    3 => ui.label("{channel.sample.age}", align: :right)
    else => {
      (word, style) = state(channel, test_board.plan.bad_readings_to_fail)
      if channel.sample.is_flickering() {
        ui.label(event_mark + word, style: styles.warning)
      } else {
        ui.label(word, style: style)
      }
    }
  }
}

fn resistance(channel: Channel) -> Text {
  if channel.sample.outcome is :removed { return "" }
  match channel.resistance else return "" {
    :open => "open"
    :ohms(ohms) if ohms < 9.9999 => ohms.to_fixed(4)
    :ohms(ohms) if ohms < 999.99 => ohms.to_fixed(2)
    :ohms(ohms) if ohms < 999_999.0 => ohms.to_fixed(0)
    :ohms(_) => ">999k"
  }
}

fn state(channel: Channel, bad_readings_to_fail: Size) -> (Text, Style) {
  bad_run = channel.sample.bad_run
  match channel.sample.outcome {
    :failed => ("FAILED", styles.alarm)
    :removed => ("removed", styles.muted)
    :running if bad_run > 0 => ("bad {bad_run}/{bad_readings_to_fail}", styles.warning)
    :running if channel.resistance is none => ("no data", styles.warning)
    :running => ("running", Style {})
  }
}

// The next sample down, wrapping round, that has failed, isn't reading good or has recent events.
fn next_alarm(channels: [Channel], selected: Size) -> Size {
  for step in 1..channels.size {
    row = (selected + step) % channels.size
    joint = channels[row].sample
    is_suspect = channels[row].verdict() != :good or joint.is_flickering()
    if joint.outcome is :failed or (joint.outcome is :running and is_suspect) { return row }
  }

  selected
}
