import io
import system { FakeDisk }
import ./fixtures { log_header, log_rows, small_plan }

with Fs, Disk, FileInfo, FileControl = FakeDisk.new()

fn catch_up(edit state: App) {
  state.poll()
  while state.is_catching_up() { state.poll() }
}

test "there are no results until the log has been read" {
  var state = App.new(".", small_plan())
  expect state.hold_up() == "Reading readings.csv: 0%"
  catch_up(edit state)
  expect state.hold_up() == "Waiting for readings.csv."

  io.save(log_file, "time,celsius\n")
  catch_up(edit state)
  expect state.hold_up() == "Can't use readings.csv: it has no column named A1."

  io.save(log_file, log_header)
  catch_up(edit state)
  expect state.hold_up() == "Waiting for the first readings."

  io.append_lines(log_file, log_rows(["...."]))
  catch_up(edit state)
  expect state.hold_up() is none and state.board.counter.completed == 1
}

test "a log that's corrected is counted again from the start" {
  var state = App.new(".", small_plan())
  io.save(log_file, log_header + log_rows(["....", "x..."]))
  catch_up(edit state)
  io.save(log_file, log_header + log_rows(["....", "....", "...."]))
  catch_up(edit state)
  expect state.board.counter.completed == 3 and state.board.channels[0].sample.outcome is :running
}
