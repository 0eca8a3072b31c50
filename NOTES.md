# Notes

## Open questions
- **Where do readings come from?** The spec names no instrument. The board follows a CSV file that the lab's data logger appends to.
- **What is "repeated"?** It's taken as a number of bad readings in a row, which the plan gives. A joint that only flickers, with good readings in between, isn't confirmed.
- **How old is a sample that fails partway through a cycle?** The cycles that were complete at its last good reading, so a crack during cycle 301 is a failure at 300. Some labs would report 301.
- **Can a sample join late?** It's assumed not. Every sample's age counts from the start of the log, so a new batch needs a test of its own.

## Rules that must always hold
1. A cycle counts only if the chamber was seen to hold both temperatures for the required time, and no hold counts twice.
2. A sample fails after the required number of bad readings in a row, and never sooner. It stays failed until a technician says otherwise.
3. A sample removed intact keeps the cycles that it survived, and never counts as a failure.
4. Each curve is the Kaplan-Meier estimate. Removed and running samples count for as long as they were seen to survive, and no longer.
5. No median life is shown until the curve reaches one half.
6. A decision that the board has accepted is never lost, and a restart shows the same results.
7. The board never changes a real test's readings.
