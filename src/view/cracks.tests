// The two settings that catch more cracks: a rise above a baseline, and a set of recent events.
import io
import system { FakeDisk }
import ../app
import ../lot { Lot, flickering_lot, sensitive_lot }
import ../results
import ../view { Bench, down, table_after_restart, up }

with Fs, Disk, FileInfo, FileControl = FakeDisk.new()

// A1's row of the table, which a restart has to agree with.
fn Bench.agreed_row(edit self) -> Text {
  _ = @settle()
  live = results.to_csv(@state.board)
  expect table_after_restart() == live
  live.lines()[1]
}

test "a sample that only warms up is sound, and one that rises as far from a lower start fails" {
  lot = sensitive_lot
    .with_hot_cells("A1", "1.39")
    .with_hot_cells("A1", "1.6", from: 1502)
    .with_hot_cells("A2", "1.6", from: 1502)
  var bench = Bench.open(lot.plan(), lot.log())
  expect bench.press("").contains(
    "A1 has survived 100 cycles. Readings above 1.668 ohms are bad.\nIts baseline is 1.39 ohms."
  )
  b1 = bench.press(down + down)
  expect b1.contains("B1 has survived 100 cycles. Readings above 1.2")
    and not b1.contains("baseline")
  expect bench.save().rows == [
    "A1,SnPb,100,running,0,,0,1.39,",
    "A2,SnPb,50,failed,1,2027-01-02T01:07:00.000Z,0,1,run",
    "B1,SAC305,100,running,0,,0,,",
  ]
}

test "a rise of exactly the percentage is good" {
  lot = sensitive_lot
    .with_cells("A1", "1.13", to: 1501)
    .with_cells("A1", "1.356", from: 1502)
    .with_cells("A2", "1.13", to: 1501)
    .with_cells("A2", "1.3561", from: 1502)
  var bench = Bench.open(lot.plan(), lot.log())
  expect bench.save().rows[..2] == [
    "A1,SnPb,100,running,0,,0,1.13,",
    "A2,SnPb,50,failed,1,2027-01-02T01:04:00.000Z,0,1.13,run",
  ]
}

test "a baseline waits for a good reading above 0, even through a failure, and outlasts a dismissal" {
  lot = sensitive_lot
    .with_cells_on("A1", "", [15])
    .with_cells_on("A1", "0", [16])
    .with_cells_on("A1", "2", [45])
    .with_cells("A2", "open", to: 601)
    .with_cells("A2", "4.5", from: 602, to: 1501)
    .with_cells("A2", "5.1", from: 1502)
  var bench = Bench.open(lot.plan(), lot.log(to: 44))
  expect bench.press("").contains("Readings above 5 ohms are bad.\nIt has no baseline yet.")
  expect bench.log(lot.lines(45, 45)).contains("Its baseline is 2 ohms.")

  _ = bench.log(lot.lines(46, 901))
  expect bench.save().rows[1] == "A2,SnPb,0,failed,1,2027-01-01T00:04:00.000Z,0,4.5,run"
  _ = bench.press("{down}dy")
  bench.outlast_notice()
  expect bench.press("").contains("Readings above 5 ohms are bad.\nIts baseline is 4.5 ohms.")

  _ = bench.log(lot.lines(from: 902))
  expect bench.save().rows[..2] == [
    "A1,SnPb,100,running,0,,0,2,",
    "A2,SnPb,50,failed,1,2027-01-02T01:04:00.000Z,1,4.5,run",
  ]
}

test "a baseline is saved unrounded" {
  ohms = each("0.12345678901234568", "0.000012345", "4.000000001")
  lot = sensitive_lot.with_cells("A1", ohms)
  var bench = Bench.open(lot.plan(), lot.log(to: 31))
  expect bench.save().rows[0] == "A1,SnPb,1,running,0,,0,{ohms},"
}

test "samples with recent events are marked, and fail only if enough are close together" {
  var bench = Bench.open(flickering_lot.plan(), flickering_lot.log(to: 1809))
  marked = bench.press("")
  for name in ["A1 SnPb", "A2 SnPb", "B1 SAC305"] {
    expect marked.contains("{name} 1.0000 60 ~running")
  }

  expect marked.contains("\nIts baseline is 1 ohms. It has 2 events of 3 needed to fail.\n")
  expect bench.press("n").contains("A2 has survived 60 cycles.")
  expect bench.press("n").contains("1.2 ohms are bad.\nIt has 2 events of 3 needed to fail.\n")

  screen = bench.log(flickering_lot.lines(from: 1810))
  expect screen.contains("B1 SAC305 1.0000 100 running") and not screen.contains("events")
  expect screen.contains("1 SnPb 0 2 0 0.0% 50")
  expect bench.press("nnn").contains("A1 failed after 50 cycles")
  expect bench.save().rows == [
    "A1,SnPb,50,failed,1,2027-01-02T06:08:00.000Z,0,1,events",
    "A2,SnPb,55,failed,1,2027-01-02T08:38:00.000Z,0,1,events",
    "B1,SAC305,100,running,0,,0,,",
  ]
}

test "the mark stays while a sample reads bad or isn't measured, and r tells of both" {
  lot = sensitive_lot
    .with_cells_on("A1", "open", [100])
    .with_cells_on("A2", "open", [90])
    .with_cells_on("A2", "", [100])
  var bench = Bench.open(lot.plan(), lot.log(to: 100))
  screen = bench.press("")
  expect screen.contains("A1 SnPb open 3 ~bad 1/5") and screen.contains("A2 SnPb 3 ~no data")
  question = bench.press("r")
  expect question.count("It has 1 event of 3") == 2
  expect question.contains("Its latest reading was bad.")
}

test "a blank doesn't split an event, a rise can be one, and a run keeps its own age" {
  lot = sensitive_lot
    .with_cells_on("A1", "open", [1499, 1500, 1502, 1540])
    .with_cells_on("A1", "", [1501])
    .with_cells_on("A1", "1.3", [1510])
    .with_cells_on("A2", "open", [1510])
    .with_cells("A2", "open", from: 1660)
  var bench = Bench.open(lot.plan(), lot.log())
  expect bench.save().rows[..2] == [
    "A1,SnPb,49,failed,1,2027-01-02T01:38:00.000Z,0,1,events",
    "A2,SnPb,55,failed,1,2027-01-02T03:42:00.000Z,0,1,run",
  ]
}

test "an intermittent failure is named, and is dismissed and brought back like any other" {
  lot = sensitive_lot.with_cells_on("A1", "open", [1510, 1660, 1810, 1840, 1870])
  var bench = Bench.open(lot.plan(), lot.log(to: 1831))
  screen = bench.press("")
  expect screen.contains(
    "A1 failed after 50 cycles, confirmed on 2027-01-02 06:08:00 UTC.\n"
      + "It's intermittent: 3 events within 10 cycles."
  )
  expect screen.contains("A1 SnPb 1.0000 50 FAILED") and not screen.contains("fixture")
  failed = "A1,SnPb,50,failed,1,2027-01-02T06:08:00.000Z,0,1,events"
  expect bench.agreed_row() == failed

  expect bench.press("d").contains("its age will be 61 cycles")
  _ = bench.press("y")
  expect bench.agreed_row() == "A1,SnPb,61,running,0,,1,1,"
  _ = bench.log(lot.lines(from: 1832))
  expect bench.agreed_row() == "A1,SnPb,100,running,0,,1,1,"
  _ = bench.press("uy")
  expect bench.agreed_row() == failed
}

test "r tells of recent events, and a removed sample gets no more of them and no baseline" {
  lot = sensitive_lot.with_cells_on("A1", "open", [1510, 1660, 1810])
  var bench = Bench.open(lot.plan(), lot.log(to: 11))
  _ = bench.press("{down}ry{up}")
  _ = bench.log(lot.lines(12, 1801))
  expect bench.press("r").count("2 events of 3") == 2
  _ = bench.press("y")
  screen = bench.log(lot.lines(from: 1802))
  expect screen.contains("A1 SnPb 60 removed") and screen.contains("1 SnPb 0 0 2 100.0% -")
  expect bench.save().rows[..2] == [
    "A1,SnPb,60,removed,0,2027-01-02T05:59:00.000Z,0,1,",
    "A2,SnPb,0,removed,0,2027-01-01T00:09:00.000Z,0,,",
  ]

  _ = bench.press("uy")
  expect bench.settle().contains("1 SnPb 0 1 1 0.0% 50")
  expect bench.save().rows[0] == "A1,SnPb,50,failed,1,2027-01-02T06:08:00.000Z,0,1,events"
}

test "either setting works without the other" {
  every_third_line = List.filled_by(501, step => 1500 + 3 * step)
  lot = sensitive_lot.with_cells_on("A1", "open", every_third_line)
    .with_cells("A2", "1.3", from: 1502)
  var bench = Bench.open(lot.plan(), lot.log())

  (changed, a1, a2) = each(
    (Lot { ..lot, snpb_max_rise_percent: none }, "49 failed", "100 running"),
    (Lot { ..lot, has_intermittent: false }, "100 running", "50 failed"),
  )
  io.save(app.plan_file, changed.plan())
  expect bench.save().ages == [a1, a2, "100 running"]
}
