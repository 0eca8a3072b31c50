// A Session runs the view with no terminal.
import system { FakeDisk }
import ./fixtures { small_plan }

with Fs, Disk, FileInfo, FileControl = FakeDisk.new()

test "the arrows choose a sample" {
  var state = App.new(".", small_plan()), selected: Size = 0, session = ui.Session.new((80, 24))
  session.send_keys("\x1b[B")
  frame = session.render((edit provider) => with ui.View = edit provider {
    show(edit state, edit selected)
  })

  expect frame.text().contains("Trial") and ui.highlighted_text(frame).trim() == "A2 running"
}
