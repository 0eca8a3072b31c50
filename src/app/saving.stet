// What s does: it opens the test afresh, a piece of the log at a time, and then saves results.csv.
part of app

// The test as it has been opened afresh, with part of its log still to read. Only `App.save` makes
// one.
pub type SaveUnderWay { fresh: App }

// Takes one step of a save, and returns what the next step needs, or none once the table is saved.
// The files may have changed in any way, so the test is opened again, and that takes this board's
// place. Until then this board is kept as it is, in case the log turns out to be unreadable.
pub fn App.save(edit self, take under_way: SaveUnderWay?) -> SaveUnderWay? {
  // **No stale table is saved.** Unless the log can't be read, it's that of the fresh test, which
  // has the plan and the decisions that the folder has now.
  claim before App.save_results(saved) {
    Follower.next failed _
      or (last App.open returned opened
        and saved.board.plan == opened.board.plan
        and saved.made == opened.made
        and any App.poll(fresh) returned _ { identical(saved, fresh) })
  }

  // The fresh test begins from nothing, and is only ever carried on from one step to the next.
  claim before App.poll(polled) {
    App.open failed _
      or (last App.open returned opened and identical(polled, opened))
      or (old under_way is some(earlier) and identical(polled, earlier.fresh))
  }

  claim if succeeds and result is some(next) {
    App.open returned _ and any App.poll(polled) returned _ { identical(next.fresh, polled) }
  }

  claim (succeeds and result is none) == App.save_results returned _

  opened = App.open(@folder) catch unreadable {
    @poll()
    if @log_error is none { fail Refusal { reason: "Not saved: {unreadable.message}" } }
    @save_results()
    return none
  }

  var fresh = match take under_way {
    some(SaveUnderWay { fresh: begun })
      if begun.board.plan == opened.board.plan and begun.made == opened.made => begun
    else => opened
  }

  fresh.poll(is_strict: true)
  if fresh.is_catching_up() { return SaveUnderWay { fresh } }
  if fresh.log_error is none { self = fresh } else { @log_error = fresh.log_error }
  @save_results()
  none
}

pub fn SaveUnderWay.percent_read(self) -> Int { @fresh.log.percent_read() }

fn App.save_results(self) {
  claim never uses files except [io.save]
  claim before io.save(path, _) { path == results_path(@folder) }

  // Only a board that stands for the whole test is saved.
  claim before io.save(_, saved) {
    @hold_up() is none
      and @parser.order.rows_behind < 2
      and last results.to_csv(shown) returned text
      and identical(shown, @board)
      and saved == text.bytes
  }

  claim succeeds == (@hold_up() is none and @parser.order.rows_behind < 2 and io.save returned _)

  if @hold_up() is some(reason) { fail Refusal { reason } }
  if @parser.order.is_shut_out() { fail Refusal { reason: "Not saved: {shut_out}" } }

  io.save(results_path(@folder), results.to_csv(@board)) catch e {
    fail Refusal { reason: "Not saved: {e}" }
  }
}

fn results_path(folder: Path) -> Path { "{folder}/{results_file}" }
