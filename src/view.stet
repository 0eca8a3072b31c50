// What the screen shows, and what each key does.
import extra/term_ui as ui
import extra/tui { Style }
import ./app { App }

const poll_interval = 250ms

pub fn show(edit state: App, edit selected: Size) {
  if ui.every("poll", if state.is_catching_up() { 1ms } else { poll_interval }) { state.poll() }

  ui.label(state.board.plan.name, style: Style { bold: true })
  ui.label(state.hold_up() else "{state.board.counter.completed.with_noun("cycle", "cycles")}")
  channels = state.board.channels
  ui.panel("Samples", () => {
    selected = ui.list("samples", channels.size, selected, row => {
      ui.label("{channels[row].name} {channels[row].sample.outcome}")
    })
  })

  if ui.is_pressed(:char('q'), help: "quit") { ui.quit() }
  ui.key_help()
}
