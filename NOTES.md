# Notes

## Open questions
None yet.

## Rules that must always hold
1. **The pile is what it looks like.** A log is held only if it lies against rock, sand or bank, or against a log that's held. The key log is the one that the most logs press on.
2. **Freeing a log releases just the logs that it was holding.** The rest stay where they are.
3. **I can clear every jam.** It has a key log, I can get to that without swimming, and prying it works.
4. **A hop that lands on wood that I can see never dunks me.**
5. **My score is the timber that reached the mill.** No log vanishes or counts twice.
6. **Logs are solid.** Two never lie in the same place.
