import system { FakeDisk }

with Fs, Disk, FileInfo, FileControl = FakeDisk.new()

fn write_over(text: Str) {
  Fs.time += 1_000_000_000
  file = io.open_to_write("log")
  file.resize(0)
  file.add(text)
}

fn piece(text: Str) -> Update { :piece(copy text.bytes) }

test "it returns each byte once" {
  var log = Follower.new()
  write_over("one\n")
  expect log.next("log") == piece("one\n") and log.next("log") == piece("")
  io.append_lines("log", "two\n")
  expect log.next("log") == piece("two\n") and log.percent_read() == 100
}

test "a long file comes in pieces" {
  var log = Follower.new()
  write_over("x".repeat(max_piece_bytes + 1))
  _ = log.next("log")
  expect log.percent_read() == 99
  expect log.next("log") == piece("x") and log.percent_read() == 100
}

test "a file that's cut, edited or replaced is read again" {
  var log = Follower.new()
  padding = ".".repeat(tail_bytes)
  write_over("one{padding}")
  _ = log.next("log")

  text = each("on", "two{padding}", "three{padding}")
  if each(true, false) { io.save("log", text) } else { write_over(text) }
  expect log.next("log") == :rewritten and log.next("log") == piece(text)
}

test "a row that's put into the middle is noticed, even if wide rows all end alike" {
  // Most of a logger's 96 channels read open late in a test.
  cells = ",9.9E+37".repeat(96)
  var log = Follower.new()
  write_over("10:00{cells}\n10:02{cells}\n")
  _ = log.next("log")
  write_over("10:00{cells}\n10:01{cells}\n10:02{cells}\n")
  expect log.next("log") == :rewritten
}

test "a strict call tells an append from an edit that comes with one, even an earlier one" {
  var log = Follower.new()
  padding = ".".repeat(max_piece_bytes)
  write_over("one{padding}")
  while log.percent_read() < 100 { _ = log.next("log") }

  start = each("one", "two")
  write_over("{start}{padding}more")
  was_read = each(false, true)
  if was_read { _ = log.next("log") }
  rest = piece(if was_read { "" } else { "more" })
  expect log.next("log", is_strict: true) == if start == "one" { rest } else { :rewritten }
}
