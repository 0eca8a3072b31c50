# Notes

## Open questions
None.

## Rules that must always hold
1. A cycle counts only if the chamber was seen to hold both temperatures for the required time, and no hold counts twice.
2. A sample fails only by a full run of bad readings or a full set of recent events, and a failure by events has the age of the earliest. It stays failed, at the same age, until a technician says otherwise.
3. A sample removed intact keeps the cycles that it survived, and never counts as a failure. Readings after a removal never change its age or outcome.
4. Each curve is the Kaplan-Meier estimate. Removed and running samples count for as long as they were seen to survive, and no longer.
5. No median life is shown, under any name, until the curve reaches one half.
6. A decision that the board has accepted is never lost, and a restart shows the same results.
7. The board never changes a real test's readings.
8. A sample whose failure is set aside gets every cycle that it was seen to survive, and no others.
9. Undo never takes back a decision other than the one that was chosen.
10. Nothing is saved, removed or dismissed while wrong dates shut out the log's newest rows.
11. While the log can be read, the table that s saves is the one that a restart would save.
12. Once a sample has a baseline, no later reading or decision changes it.
13. With neither `max_rise_percent` nor `intermittent`, a reading is bad only if it's open or above `max_ohms`, and only a run fails a sample.
14. A forecast is always called one, and never replaces a life that the curve has reached.
15. `b_life` changes no age, outcome or curve, and nothing in results.csv.
16. While the log is missing, no decision or undo takes the last results away.
17. Taking or undoing a decision never wipes out another that was in the folder.
18. Rows below headings that the board has noticed are read by those headings, or not at all.
19. Correcting the log's dates leaves a decision at its row or stops the results, within the limits in README.md. Mending or deleting a damaged line, correcting a resistance or changing the plan stops none from fitting.

## Other rules
- A sample's age is the number of cycles that were complete at its last good reading before any removal, or before a failure that stands. So a crack during cycle 301 is a failure at 300. A failure by events goes back to the age of the earliest.
- A row is soaked if its own temperature is part of an unbroken hot hold that has by then lasted `dwell_seconds`, whether or not its cycle counts. A row with no temperature isn't soaked, and doesn't break the hold.
- A sample that stands as failed can get its baseline, but a removed one can't until its removal is undone. A dismissal keeps it.
- The limit in force is the lower of `max_ohms` and the baseline plus its rise. That's worked out in decimal, so 1.356 is exactly 20% above 1.13, and good.
- An event's age is the sample's age when it begins. Only a good reading or a dismissal ends it, so a blank doesn't. Events stop being recent as the sample ages, so not while it goes unmeasured.
- Whichever of a run and a set of events is complete first stands, and decisions treat both failures alike.
- An optional setting is turned off by leaving it out. A `null` is refused like any other wrong value.
- A decision that sets a failure aside gives the sample that age at once, counting good readings made while it stood as failed. The question gives the age first, and saved decisions follow the same rule. Undo brings back the failure with its old age and time.
- Every sample's age counts from the start of the log. None can join late, so a new batch needs a test of its own.
- A sample that's removed or running at the very age of a failure counts as at risk at that age.
- A curve that lands on exactly one half has its median at that step, and not midway to the next. The same goes for a B-life.
- If a B-life's line is too long for the screen, the design's name is shortened. If it still doesn't fit, no figure is given.
- The screen says to check a sample's fixture only if it failed by a run, its latest reading is good, and the cycle count is at least 2 above what it was at its latest bad reading, even one made while it stood as failed. A bad reading on the row that completes a cycle has the new count.
- A new swing begins when the chamber returns from the far third of its range to the starting third. If the last swing lacked a hold, it's shown as "not counted", and adds to no sample's age.
- A blank or unreadable cell neither extends a run of bad readings nor ends it. A resistance of -9.9E+37 or below is an open circuit. Any other negative one is unreadable, and so is a temperature outside -273.15 to 1000 °C.
- A failed sample can't be removed with r, so taking a cracked joint out for analysis leaves it a failure.
- A dismissal covers every bad reading before it and starts the run and the events afresh, so a fixture that's still faulty fails the sample again. Cycles during the fault count once the sample reads good.
- A decision takes effect at the log's latest reading. One that's undone stays in decisions.json, marked with the time.
- A decision's row is the latest reading at or before its date. Rows are numbered without headings, blank lines or damaged lines, but with those that were left out for their dates. The number may rise by as many rows as the damaged lines that have gone from above it could have held, which is one each, and one more for each full row's worth of commas. It may fall in the same way for lines that have been damaged since. An exact copy of the row before it counts as a damaged line here.
- A decision or an undo whose save fails is refused. If the disk kept it anyway, it appears after a restart or s, and until then it's one that the board hasn't read.
- A decision in decisions.json counts as unread unless the board has it exactly, so also if only one of the two has undone it. The refusal comes when the question is answered. A file that's missing, or only lacks decisions, gets all of the board's again.
- The plan is read at the start and by s, and a changed one applies to the whole log. A recorded removal stands, whatever the new limits say, and sets aside any failure that they put before it. A recorded dismissal starts the run and the events afresh even if they put no failure there.
- A row that's damaged, or isn't later than the one before, is left out, and the screen gives the line of the latest such problem. A stray quote or a line break in any cell damages its row, even in a column that's ignored. A line isn't read until its line break is written.
- A later line that has the headings `time` and `celsius`, and no time, gives the columns of the rows below it. Like the first, it has to name every sample once, or there are no results.
- A damaged line names a column if a cell is a sample's name, or ends in `time` or `celsius`. It keeps the old order if, counting from its end, those two and each sample have their old places. Only the two may then differ in case.
- The first row, and any row after a gap, waits for the next one. It's left out if that one is no later, so that a single wrong date can't shut out the rest. A last row that's still unread gets no notice.
- Rows are shut out while the log's last two, leaving aside damaged lines and headings, are both no later than the latest reading. The results stay on the screen, and u works. If the log then goes missing, its last results still aren't saved.
- A gap is more than `max_gap_seconds` between one temperature and the next, among the rows that stand. It begins at the earlier one. One line gives the gaps' number, their total in hours and whole minutes, and when the latest began. They change no age and refuse nothing.
- A log that's replaced, cut or edited is read again from the start. An edit in place that keeps the length, and arrives along with new rows, may go unnoticed until s or a restart, except while rows are shut out. One that lands while s is reading makes s begin again.
- No results are shown or saved, and no decision is taken, until the log has been read to its end. The same goes while a standing decision is from before the log's first reading or after its last, or its date now belongs to another row. The board names that decision, and u undoes it.
- While s is reading the files again, only quitting works, which leaves results.csv alone. Afterwards the same sample is chosen, or the first if it has left the plan. If the plan or the decisions would stop a start, s says why and the board goes on as it was.
- If s drops decisions that stood on the board, the screen says how many until the next key, even if the table then can't be saved. One is dropped if decisions.json no longer has a standing decision with the same sample, action and reading. There's no warning when an old decisions.json brings one back.
- If the log goes missing or can't be read, the last results stay on the screen with a warning and can be saved, whatever has become of the other files, but no removal, dismissal or undo is taken.
- The board reads nothing outside the test's folder, so readings.csv can't be a link to a file elsewhere.
- Only one board at a time can have a test open, unless its folder is replaced meanwhile. Times are shown in UTC.
