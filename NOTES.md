# Notes

## Open questions
None.

## Rules that must always hold
1. A cycle counts only if the chamber was seen to hold both temperatures for the required time, and no hold counts twice.
2. A sample fails only by a full run of bad readings or a full set of recent events, and a failure by events has the age of the earliest. It stays failed, at the same age, until a technician says otherwise.
3. A sample that's removed intact, or whose failure is set aside, gets every cycle that it was seen to survive, and no others. A removed one never counts as a failure, and later readings never change its age or outcome.
4. Once a sample has a baseline, no later reading or decision changes it.
5. Each curve is the Kaplan-Meier estimate. Removed and running samples count for as long as they were seen to survive, and no longer.
6. No median life is shown, under any name, until the curve reaches one half.
7. A forecast is always called one, and never replaces a life that the curve has reached.
8. No decision is lost once the board has accepted it, and taking or undoing one never wipes out another that was in the folder. An undo takes back only the one that was chosen.
9. Correcting the log's dates leaves a decision at its row or stops the results, within the limits in README.md. Mending or deleting a damaged line, correcting a resistance or changing the plan stops none from fitting.
10. A restart shows the same results as the board did, and while the log can be read, s saves the table that a restart would.
11. While the log is missing or can't be read, the last results stay on the screen with a warning, and no removal, dismissal or undo is taken. s still saves them, whatever has become of the other files, unless rule 12 forbids it.
12. Nothing is saved, removed or dismissed while wrong dates shut out the log's newest rows, even if the log then goes missing.
13. Rows below headings that the board has noticed are read by those headings, or not at all.
14. The board never changes a real test's readings.

## Other rules

### Reading the log
- A line isn't read until its line break is written.
- A row that's damaged, or isn't later than the one before, is left out, and the screen gives the line of the latest such problem. A stray quote or a line break in any cell damages its row, even in a column that's ignored.
- The first row, and any row after a gap, waits for the next one. It's left out if that one is no later, so that a single wrong date can't shut out the rest. A last row that's still unread gets no notice.
- While rows are shut out, the results stay on the screen, and u works.
- A later line that has the headings `time` and `celsius`, and no time, gives the columns of the rows below it. Like the first, it has to name every sample once, or there are no results.
- A damaged line names a column with each different cell that is a sample's name, or ends in `time` or `celsius`, leaving stray quotes aside. It keeps the old order if, counting from its end, those two and each sample have their old places. Only the two may then differ in case.
- A log that's replaced, cut or edited is read again from the start. An edit in place that keeps the length, and arrives along with new rows, may go unnoticed until s or a restart, except while rows are shut out. One that lands while s is reading makes s begin again.

### Cycles and gaps
- A new swing begins when the chamber returns from the far third of its range to the starting third. If the last swing lacked a hold, it's shown as "not counted", and adds to no sample's age.
- A row with no temperature isn't soaked, and doesn't break the hold. A hot hold soaks its rows whether or not its cycle counts.
- Gaps are measured among the rows that stand, and each begins at the earlier of its two temperatures. Their total is given in hours and whole minutes. They change no age and refuse nothing.

### Samples
- Every sample's age counts from the start of the log. None can join late, so a new batch needs a test of its own.
- A blank or unreadable cell neither extends a run of bad readings nor ends it. Only a good reading or a dismissal ends an event.
- An event's age is the sample's age when it begins. Events stop being recent as the sample ages, so not while it goes unmeasured.
- A sample that stands as failed can get its baseline, but a removed one can't until its removal is undone.
- A baseline's rise is worked out in decimal, so 1.356 is exactly 20% above 1.13, and good.
- In the advice to check a fixture, the latest bad reading counts even if it was made while the sample stood as failed. One on the row that completes a cycle has the new count.

### Curves
- A sample that's removed or running at the very age of a failure counts as at risk at that age.
- A curve that lands on exactly one half has its median at that step, and not midway to the next. The same goes for a B-life.
- If a B-life's line is too long for the screen, the design's name is shortened. If it still doesn't fit, no figure is given.

### Decisions
- A decision takes effect at the log's latest reading. One that's undone stays in decisions.json, marked with the time.
- A failed sample can't be removed with r, so taking a cracked joint out for analysis leaves it a failure. Decisions treat a failure by a run and one by events alike.
- A decision that sets a failure aside gives the sample its age at once, and the question gives that age first. An undo brings back the failure with its old age and time.
- A dismissal covers every bad reading before it and starts the run and the events afresh, so a fixture that's still faulty fails the sample again. Cycles during the fault count once the sample reads good.
- A decision or an undo whose save fails is refused. If the disk kept it anyway, it appears after a restart or s, and until then it's one that the board hasn't read.
- A decision in decisions.json counts as unread unless the board has it exactly, so also if only one of the two has undone it. The refusal comes when the question is answered. A file that's missing, or only lacks decisions, gets all of the board's again.
- No results are shown or saved, and no decision is taken, until the log has been read to its end. The same goes while a standing decision doesn't fit the log: it's from before the first reading or after the last, or its date now belongs to another row.
- A decision's row is the latest reading at or before its date. Rows are numbered without headings, blank lines or damaged lines, but with those that were left out for their dates. The number may rise by as many rows as the damaged lines that have gone from above it could have held, which is one each, and one more for each full row's worth of commas. It may fall in the same way for lines that have been damaged since. An exact copy of the row before it counts as a damaged line here.

### Saving and the plan
- While s is reading the files again, only quitting works, which leaves results.csv alone. Afterwards the same sample is chosen, or the first if it has left the plan. If the plan or the decisions would stop a start, s says why and the board goes on as it was.
- s drops a decision if decisions.json no longer has a standing one with the same sample, action and reading, and says so even if the table then can't be saved. There's no warning when an old decisions.json brings one back.
- The plan is read at the start and by s, and a changed one applies to the whole log. A recorded removal stands, whatever the new limits say, and sets aside any failure that they put before it. A recorded dismissal starts the run and the events afresh even if they put no failure there.
- A test doesn't open while a standing decision names a sample that isn't in the plan. One that was undone is no obstacle.
- An optional setting is turned off by leaving it out. A `null` is refused like any other wrong value.

### The folder
- The board reads nothing outside the test's folder, so readings.csv can't be a link to a file elsewhere.
- Only one board at a time can have a test open, unless its folder is replaced meanwhile.
- Times are shown in UTC.
