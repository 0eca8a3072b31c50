// Follows the log, and hands its readings to the board.
part of app

// Takes in the next piece of the log. A strict poll misses no edit, but may have to go over it all.
pub fn App.poll(edit self, is_strict: Bool = false) {
  claim @made == old @made and identical(@board.plan, old @board.plan)
  claim (@log_error is none) == Follower.next returned _
  claim (@log_error is not none) == Follower.next failed _

  // **Every reading reaches the board,** once and in order.
  claim every Parser.add(_, _) returned parsed {
    identical(@board.readings, old @board.readings + parsed.map(row => row.reading))
  }

  // While rows are shut out, a correction is what the board is waiting for.
  update = @log.next("{@folder}/{log_file}", is_strict or @parser.order.is_shut_out()) catch e {
    @log_error = if e.reason is :missing { "Waiting for {log_file}." } else { "Can't read {e}." }
    return
  }

  @log_error = none
  match update {
    :piece(bytes) => {
      parsed = @parser.add(bytes)
      for at, row in parsed {
        invariant identical(
          @board.readings,
          old @board.readings + parsed[..at].map(earlier => earlier.reading),
        )
        invariant @board.time == if at > 0 { parsed[at - 1].reading.time } else { old @board.time }

        @board.add(row.reading, row.place)
      }
    }
    :rewritten => self = App.new(@folder, @board.plan, @made)
  }
}

// Whether there's more of the log to read right now.
pub fn App.is_catching_up(self) -> Bool { @log_error is none and @log.percent_read() < 100 }

// Whether every row of the log has been read, so that what it lacks can be told.
pub fn App.has_read_log(self) -> Bool {
  @parser.header_problem() is none and @log.percent_read() == 100
}

// A standing decision that doesn't fit the log, once that's read.
pub fn App.misfit(self) -> Misfit? {
  if not @has_read_log() { return none }
  fit.last_misfit(@made, @board, @parser.tally.rows)
}
