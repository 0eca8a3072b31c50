# Reviews

## 2027-01-09, at 55b3c58
Three bugs were found, and none is in the B-life or the advice about fixtures.

I ran the built program in a terminal, and tried:
- 80 drawn tests against a separate model of ages, outcomes and B-lives, with rises, events, rows that arrive in pieces, decisions, undo and restarts. All agreed.
- A log of 853 MiB, with 200 samples and 20,000 cycles. It opens in 5 seconds, and saves in 5.
- Odd plans, names, cells, dates and encodings, a log given twice, bursts of keys, 12 designs, and screens from 1 by 1 to 300 by 90.
- Files that are cut, missing, linked, or replaced while the board is open, and two boards at once.

The inputs below use README.md's first plan, except that SnPb has A1 to A4, and `b_life` is 63 with a shape of 3. Line 1 is `time,celsius,A1,A2,A3,A4,B1`, and rows come once a minute from 2027-01-01T00:00:00Z. A cycle is 30 rows: 3 at 40 °C, 12 at 126, 3 at 40 and 12 at -41. There are 100 cycles, A1 is open from line 1502 on, and every other resistance is 1.

### Bugs, worst first
**1. A decision wipes out those in a decisions.json that was put back while the board was open.**
- Input: Remove A2 and A3 with r and y. Move decisions.json away and press s, which says "2 decisions were dropped". Move the file back. Log 10 more cycles, with the unplugged A2 and A3 open. Remove B1 with r and y, and press s. (Starting the board without the file, and then moving it back, loses its decisions too.)
- Right answer: A2 and A3 stay removed at 100, or B1's removal is refused until the file has been read. By rules 3 and 6 of NOTES.md, an accepted decision is never lost, and a removed sample never counts as a failure. Both removals were in the folder when r was pressed.
- What it did: It said "Recorded the removal of B1", with no warning, and left only that decision in decisions.json. results.csv has A2 and A3 as **failed** at 100, and so does a restart.
- It also happens when the whole folder is replaced. Open a board, rename its folder, and put a copy at the old path. A second board can then open that path, though only one should have a test open. Remove A2 on the second board, and B1 on the first. Both are confirmed, and only B1's removal is left.

**2. Headings that follow a half-written row are missed, so a failure goes to the wrong sample.**
- Input: The logger loses power partway through line 1001, and restarts with its columns in another order. So that line is `2027-01-01T16:39:00Z,12time,celsius,B1,A4,A3,A2,A1`, and the rows below it are in the new order.
- Right answer: A1 has failed at 50 and B1 is running at 100, as they are when the headings have a line to themselves. Or else there are no results. The log says which column is which, and no owner would want a crack counted against the other design.
- What it did: s saved **A1 as running at 100, and B1 as failed at 50**. SnPb's B63 is a dash. The only sign is "1 problem in the log. Line 1001: expected 7 cells, but found 8", which is like any one lost row. The table is the same if the headings follow a whole row that lacks its line break, or a run of NUL bytes.

**3. An undo while the log is missing throws away the last results.**
- Input: Remove A2 with r and y. Move readings.csv away. The results stay, with a warning. Press u and y, and then s.
- Right answer: The results stay and can be saved, or the undo is refused. NOTES.md says that if the log goes missing, "the last results stay on the screen with a warning and can be saved", and README.md that s then saves them.
- What it did: It said "Undid the removal of A2", and the results left the screen. s said "Waiting for readings.csv", and wrote nothing. The question gave no warning. If the log is gone for good, so is every age since the last save.

### For the owner to decide
1. **Should B50 get a forecast?** With `percent` 50, the screen says "SnPb B50: about 129 cycles (forecast)" while the curve is at 75%. The ticket allows that, but a B50 is a median life, and SPEC.md says that none is shown until the curve reaches one half.
2. **Should missing temperatures at either end of the log count as a gap?** With them blank on lines 2 to 1201, A1 is saved as failed at 10, not 50, with no warning at all. With them blank from line 602 on, it's saved as failed at 20, and the only sign is "No temperature". A gap is shown only between two temperatures.
3. **Should s, r and d be refused while the newest rows are all damaged,** as they are for wrong dates? With an extra cell in every row from line 302 on, the screen warns of 2,700 problems, but s saves every sample at 10, and r removes A2 at 10. It stays at 10 once the log is mended.
4. **Should `inf` or `Infinity` be an open circuit?** They're unreadable, so an A1 that reads `inf` from line 1502 on is reported as a problem, and saved as running at 50.

These gaps are in README.md, and earlier tickets accepted them. Each can still give a wrong table:
- A log that has lost its first 40 cycles saves A1 as failed at 10, with no warning.
- An outage of 20 cycles, or a clock that's set back an hour, makes later ages 20 or 2 too low. The screen tells of the gap or the rows, but results.csv doesn't.
- If a cracked sample's channel is reused, the screen says to check its fixture, and d then turns A1's failure at 50 into a sample that's running at 100.

## 2027-01-09, second review, at ef0aec6
One more bug was found. The code hasn't changed since the review above, so its three still stand.

I ran the built program in a terminal, and tried what that review didn't:
- Dates that are corrected after decisions were made, a clock that sticks, and times finer than a microsecond.
- Meters' own formats such as `+9.90000000E+37`, logs joined with their byte-order marks, and lines that end in CR alone.
- Other keys, clicks and pasted text while a question is open, a sample that fails behind one, a stream of keys while rows arrive, and a board that's suspended while the log grows.
- The whole demo under random keys and resizes. A restart saved the same table.
- Links from results.csv to the other files, a named pipe as the log, odd paths to the folder, repeated or unknown settings, and a hand-edited decisions.json.
- 60 samples with long names, and 120,000 cycles. The Age column cuts a six-digit age to `1025…`, but the line below has it whole.
- A logger that writes its headings before every row. The log is read, but slowly: 96 samples and 6,000 cycles take 7 seconds to open in place of 1, and 200 samples and 20,000 cycles take 81 in place of 4. So does each s.

The inputs below use the plan and the log of the review above.

### Bug
**1. Correcting the log's dates moves the decisions that were made under them, so a dismissed fault becomes a failure again.**
- Input: The logger's clock is set back an hour, so every row from line 902 on is dated an hour early. A2 is open on lines 1802 to 1806, and is dismissed with d and y when the log ends at line 1816. A3 is removed with r and y when it ends at line 2101, and is open from then on. With the whole log, s saves A2 as running at 98 with 1 fault dismissed, and A3 as removed at 68. Now correct the dates, as README.md says to, and press s.
- Right answer: A2 is running at 100 with 1 fault dismissed, A3 is removed at 70, and SnPb has no median. The same readings and keys give that when the clock is right throughout. Or else the board says that the decisions no longer fit, as it does when a correction leaves one outside the log. By rules 3, 6 and 8 of NOTES.md, an accepted decision is never lost, and both samples keep every cycle that they were seen to survive.
- What it did: It said "Saved results.csv at 100 cycles", with no warning about either decision. results.csv has A2 as **failed at 60** with no fault dismissed, and A3 as removed at **68**. The screen gives SnPb a **median of 60**. A restart saves the same table, though both decisions still stand in decisions.json.
- It can also hide a failure. Have the clock an hour ahead from line 902 on. Dismiss A2 as above, and have it open again on lines 1832 to 1840. s saves it as failed at 61. Once the dates are corrected, s saves it as **running at 100**, though nobody dismissed that second failure.

### For the owner to decide
1. **Should a clock that sticks after a gap count as shutting rows out?** With every row from line 602 on dated 2027-01-01T10:10:00Z, none of those 2,400 rows is used. The screen warns of 2,399 problems, but s saves every sample as running at 20, and r removes A2 at 20, where it stays once the dates are corrected. With the clock stuck at 10:00 instead, s is refused. That follows the rule about the last two rows, but not the aim of rule 10 in NOTES.md.
2. **Should the board warn when the log gets shorter while it's open?** Press r on A2 at 100 cycles, and then start to copy the log over itself from elsewhere, so that it ends at line 1201 for a while. The open question changes to 40 cycles, y removes A2 at 40, and s saves A1 as running at 40. Nothing says that 60 cycles have gone, beyond "Is the logger running?". A2 stays at 40 once the copy is complete.
3. **Should later headings that aren't quite right stop the results?** With `Time,celsius,B1,A4,A3,A2,A1` on a line of its own after line 1000, and the rows below it in that order, s saves A1 as running at 100 and B1 as failed at 50. The only sign is "1 problem in the log". NOTES.md asks for `time`, so this is as written, but the harm is that of bug 2 above, and a cure for that one may miss it.
