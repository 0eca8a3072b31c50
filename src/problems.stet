// What had to be left out of the log, for the screen to tell of.

pub data Problem { line: Size, reason: Text }

pub data Problems { count: Size = 0, latest: Problem? = none }

pub fn Problems.note(edit self, line: Size, reason: Str) {
  @count += 1
  @latest = Problem { line, reason }
}
