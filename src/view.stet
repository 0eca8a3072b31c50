// What the screen shows, and what each key does.
import extra/term_ui as ui
import extra/tui { Style }
import ./actions { Exchange }
import ./app { App, SaveUnderWay }
import ./chamber_panel
import ./sample_panel
import ./styles
import ./survival_panel

const poll_interval = 250ms
const notice_time = 8s

// What only the screen needs to remember. `selected` is a position among the board's channels.
pub data Controls {
  selected: Size = 0,
  is_zoomed: Bool = false,
  exchange: Exchange = Exchange {},
  saving: SaveUnderWay? = none,
}

// Whether an open question about undoing is about the chosen sample's latest standing decision.
pub spec fn Controls.suit(self, state: App) -> Bool { @exchange.suits(state, @selected) }

pub fn show(edit state: App, edit controls: Controls, now: Moment) {
  proved require controls.suit(state)

  claim controls.suit(state)

  // **No results are shown early,** before the board stands for the whole test.
  claim before panels(shown, _) { shown.hold_up() is none }

  ui.intercept_keys(event => {
    if event is :key(_, _) { controls.exchange.end_alert() }
    false
  })

  if controls.saving is not none {
    if ui.every("save", 1ms) { save(edit state, edit controls) }
  } else if ui.every("poll", if state.is_catching_up() { 1ms } else { poll_interval }) {
    state.poll()
  }

  heading(state)
  if controls.saving is some(under_way) {
    // No decision is taken meanwhile, since the board is about to be replaced.
    message(
      "Reading {app.log_file} again: {under_way.percent_read()}%\n"
        + "{app.results_file} will be saved when that's done, unless you quit."
    )
  } else {
    body(state, edit controls, now)
    if ui.is_pressed(:char('s'), help: "save") { save(edit state, edit controls) }
  }

  if ui.is_pressed(:char('q'), help: "quit") { ui.quit() }
  ui.key_help()
  actions.ask(edit state, controls.selected, edit controls.exchange, now)
}

// A save may bring in a changed plan, in which the chosen sample has moved or gone.
fn save(edit state: App, edit controls: Controls) {
  claim controls.exchange.question is none

  chosen = state.board.channels[controls.selected].name
  actions.save(edit state, edit controls.saving, edit controls.exchange)
  controls.selected = state.board.channels.find_where(channel => channel.name == chosen) else 0
}

fn body(state: App, edit controls: Controls, now: Moment) {
  claim if (old controls).suit(state) { controls.suit(state) }

  // A B-life is a result too, so it isn't shown early.
  claim before survival_panel.show_b_life(_, _) { state.hold_up() is none }

  if state.hold_up() is some(reason) {
    message(reason)
    actions.listen_while_held_up(state, edit controls.exchange)
  } else {
    panels(state, edit controls)
  }

  for warning in warnings(state, now) { ui.label(warning, style: styles.warning) }
  if state.hold_up() is none {
    survival_panel.show_b_life(state.board, state.board.channels[controls.selected].design)
  }

  status_line(state, edit controls)
}

fn message(text: Str) {
  ui.column(height: :fill, padding: (2, 1), () => ui.text(text))
}

fn status_line(state: App, edit controls: Controls) {
  if controls.exchange.notices.first() is some(notice) {
    ui.text(
      notice.text,
      style: if notice.kind is :confirmation { styles.success } else { styles.alarm },
    )

    // The timer is named after the notice, so a new notice gets its full time.
    if notice.kind is not :alert and ui.after(notice.text, notice_time) {
      controls.exchange.notices.clear()
    }
  } else if state.hold_up() is none and not controls.is_zoomed {
    for line in sample_panel.details(state.board, controls.selected) { ui.label(line) }
  }
}

fn panels(state: App, edit controls: Controls) {
  claim if (old controls).suit(state) { controls.suit(state) }

  if not controls.is_zoomed { chamber_panel.show(state.board) }
  before = controls.selected
  ui.with_size((columns, _) => ui.row(height: :fill, () => {
    if not controls.is_zoomed {
      sample_panel.show(
        state.board,
        edit controls.selected,
        :fixed((columns * 2 / 5).clamp(41, 60)),
      )
    }

    survival_panel.show(state.board, state.board.channels[controls.selected].design)
  }))

  // What was said or asked was about the sample that had been chosen.
  if controls.selected != before { controls.exchange.clear() }
  if not controls.is_zoomed {
    actions.listen(state, controls.selected, edit controls.exchange)
  }

  if ui.is_pressed(:char('z'), help: if controls.is_zoomed { "back" } else { "zoom" }) {
    controls.is_zoomed = not controls.is_zoomed
  }
}

fn heading(state: App) {
  ui.row(gap: 2, () => {
    ui.label(state.board.plan.name, style: Style { bold: true }, width: :fill)
    if state.board.time is some(latest) {
      ui.label("Last reading {styles.timestamp(latest)}", style: styles.muted)
    }
  })
}

fn warnings(state: App, now: Moment) -> List<Text> {
  var lines = List<Text>()
  if state.parser.problems.latest is some(problem) {
    count = state.parser.problems.count.with_noun("problem", "problems")
    lines.push("{count} in the log. Line {problem.line}: {problem.reason}")
  }

  if not state.has_read_log() { return lines }
  gaps = state.board.gaps
  if gaps.latest_began is some(began) {
    count = gaps.count.with_noun("gap", "gaps")
    lines.push(
      "{count}, {styles.hours(gaps.total)} in all. Latest began {styles.timestamp(began)}."
    )
  }

  if state.parser.order.is_shut_out() and state.board.time is some(latest) {
    line = state.parser.order.latest_line
    lines.push("The last rows aren't after line {line}, dated {styles.timestamp(latest)}.")
    lines.push("Correct the dates in {app.log_file}. Until then, s, r and d are refused.")
  }

  if state.hold_up() is not none { return lines }
  if state.log_error is some(reason) {
    lines.push(reason)
  } else if state.board.time is some(latest)
      and now - latest > state.board.plan.cycle.max_gap_seconds + 1m {
    // The extra minute allows for a logger that writes late.
    lines.push("No reading for {styles.hours(now - latest)}. Is the logger running?")
  }

  lines
}
