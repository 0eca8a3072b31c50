import system { FakeDisk }
import ./app { App }
import ./survival

with Fs, Disk, FileInfo, FileControl = FakeDisk.new()

test "the demo ends with weak cycles, a fault to dismiss and a design that has no median" {
  io.make_folders("demo")
  var rig = Rig.set_up("demo", Moment.epoch())
  while not rig.is_finished() { rig.advance() }

  var state = App.open("demo")
  while state.is_catching_up() { state.poll() }
  board = state.board
  expect (board.counter.completed, board.counter.rejected) == (116, 4)
  expect state.parser.problem_count == 0

  loose = board.channels[loose_sample]
  expect loose.sample.outcome is :failed and loose.sample.age == loose_cycle
  has_median =
    List.filled_by(3, design => survival.estimate(board.lives(design)).median is not none)
  expect has_median == [true, true, false]
}
