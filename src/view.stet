// What the screen shows, and what each key does.
import extra/term_ui as ui
import extra/tui { Style }
import ./app { App }

pub fn show(edit state: App) {
  ui.label(state.plan.name, style: Style { bold: true })
  names = state.plan.sample_names()
  ui.panel("Samples", () => {
    state.selected = ui.list("samples", names.size, state.selected, row => ui.label(names[row]))
  })

  if ui.is_pressed(:char('q'), help: "quit") { ui.quit() }
  ui.key_help()
}
