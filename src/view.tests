// A Session runs the view with no terminal.
import ./fixtures { small_plan }

test "the arrows choose a sample" {
  var state = App.new(small_plan()), session = ui.Session.new((80, 24))
  session.send_keys("\x1b[B")
  frame = session.render((edit provider) => with ui.View = edit provider { show(edit state) })
  expect frame.text().contains("Trial") and ui.highlighted_text(frame).trim() == "A2"
}
