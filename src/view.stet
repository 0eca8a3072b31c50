// What the screen shows, and what each key does.
import extra/term_ui as ui
import extra/tui { Style }
import ./actions { Exchange }
import ./app { App }
import ./chamber_panel
import ./sample_panel
import ./styles
import ./survival_panel

const poll_interval = 250ms
const notice_time = 8s

// What only the screen needs to remember. `selected` is a position among the board's channels.
pub data Controls { selected: Size = 0, is_zoomed: Bool = false, exchange: Exchange = Exchange {} }

pub fn show(edit state: App, edit controls: Controls, now: Moment) {
  // **No results are shown early,** before the board stands for the whole test.
  claim before panels(shown, _) { shown.hold_up() is none }

  if ui.every("poll", if state.is_catching_up() { 1ms } else { poll_interval }) { state.poll() }

  heading(state)
  if state.hold_up() is some(reason) {
    ui.column(height: :fill, padding: (2, 1), () => ui.text(reason))
    actions.listen_while_held_up(state, edit controls.exchange)
  } else {
    panels(state, edit controls)
    if ui.has_changed("selection", "{controls.selected}") { controls.exchange.notice = none }
  }

  for warning in warnings(state, now) { ui.label(warning, style: styles.warning) }
  status_line(state, edit controls)
  actions.listen_for_save(state, edit controls.exchange)
  if ui.is_pressed(:char('q'), help: "quit") { ui.quit() }
  ui.key_help()
  actions.ask(edit state, controls.selected, edit controls.exchange, now)
}

fn status_line(state: App, edit controls: Controls) {
  if controls.exchange.notice is some(notice) {
    ui.text(notice.text, style: if notice.is_refusal { styles.alarm } else { styles.success })

    // The timer is named after the notice, so a new notice gets its full time.
    if ui.after(notice.text, notice_time) { controls.exchange.notice = none }
  } else if state.hold_up() is none and not controls.is_zoomed {
    ui.label(sample_panel.details(state.board, controls.selected))
  }
}

fn panels(state: App, edit controls: Controls) {
  if not controls.is_zoomed { chamber_panel.show(state.board) }
  ui.with_size((columns, _) => ui.row(height: :fill, () => {
    if not controls.is_zoomed {
      sample_panel.show(
        state.board,
        edit controls.selected,
        :fixed((columns * 2 / 5).clamp(41, 60)),
      )
    }

    survival_panel.show(state.board, state.board.channels[controls.selected].design)
  }))

  if not controls.is_zoomed {
    actions.listen(state, controls.selected, edit controls.exchange)
  }

  if ui.is_pressed(:char('z'), help: if controls.is_zoomed { "back" } else { "zoom" }) {
    controls.is_zoomed = not controls.is_zoomed
  }
}

fn heading(state: App) {
  ui.row(gap: 2, () => {
    ui.label(state.board.plan.name, style: Style { bold: true }, width: :fill)
    if state.board.time is some(latest) {
      ui.label("Last reading {styles.timestamp(latest)}", style: styles.muted)
    }
  })
}

fn warnings(state: App, now: Moment) -> List<Text> {
  var lines = List<Text>()
  if state.parser.latest_problem is some(problem) {
    count = state.parser.problem_count.with_noun("problem", "problems")
    lines.push("{count} in the log. Line {problem.line}: {problem.reason}")
  }

  if not state.has_read_log() { return lines }
  gaps = state.board.gaps
  if gaps.latest_began is some(began) {
    count = gaps.count.with_noun("gap", "gaps")
    lines.push(
      "{count}, {styles.hours(gaps.total)} in all. Latest began {styles.timestamp(began)}."
    )
  }

  if state.parser.is_shut_out() and state.board.time is some(latest) {
    line = state.parser.latest_line
    lines.push("The last rows aren't after line {line}, dated {styles.timestamp(latest)}.")
    lines.push("Correct the dates in {app.log_file}. Until then, s, r and d are refused.")
  }

  if state.hold_up() is not none { return lines }
  if state.log_error is some(reason) {
    lines.push(reason)
  } else if state.board.time is some(latest)
      and now - latest > state.board.plan.cycle.max_gap_seconds + 1m {
    // The extra minute allows for a logger that writes late.
    lines.push("No reading for {styles.hours(now - latest)}. Is the logger running?")
  }

  lines
}
