import system { FakeDisk }
import ./app { App }
import ./survival

with Fs, Disk, FileInfo, FileControl = FakeDisk.new()

test "the demo ends with weak cycles, a fault to dismiss and a design that has no median" {
  io.make_folders("demo")
  var rig = Rig.set_up("demo", Moment.epoch())
  var state = App.open("demo"), was_marked = false, has_risen = false
  while not rig.is_finished() {
    for _ in 0..10 {
      if not rig.is_finished() { rig.advance() }
    }

    state.poll()
    for channel in state.board.channels {
      if channel.sample.is_flickering() and channel.verdict() == :good { was_marked = true }
      if channel.resistance is some(:ohms(_))
          and channel.ended is not none
          and channel.verdict() == :bad {
        has_risen = true
      }
    }
  }

  board = state.board
  expect (board.counter.completed, board.counter.rejected) == (116, 4)
  expect state.parser.problems.count == 0

  // It shows both of the settings that catch more cracks.
  expect was_marked and board.channels.any(channel => channel.sample.failed_by == :events)
  expect has_risen and board.channels.all(channel => channel.limit.baseline is not none)

  loose = board.channels[loose_sample]
  expect loose.sample.outcome is :failed and loose.sample.age == loose_cycle
  has_median =
    List.filled_by(3, design => survival.estimate(board.lives(design)).median is not none)
  expect has_median == [true, true, false]
}
