# Notes

## Open questions
- **Should "FLOOD!" linger after a very short flood?** When a jam has only two logs, the flood takes one at once, which ends the jam, and the water falls a tenth of a second later. "FLOOD!" has to go once the water falls, so it shows for just that long, and is easy to miss.

## Rules that must always hold
The first six, and those from 10 on, hold in both the drive and the ice jams.

1. **The pile is what it looks like.** A log is held only if it lies against rock, sand or bank, or against a log that's held. The key log is the one that the most logs press on.
2. **Freeing a log releases just the logs that it was holding.** The rest stay where they are.
3. **I can clear every jam.** It has a key log, I can get to that without swimming, and prying it works.
4. **A hop that lands on wood that I can see never dunks me.**
5. **My score is the timber that reached the mill.** No log vanishes or counts twice.
6. **Logs are solid.** Two never lie in the same place.
7. **Every round of the ice jams opens with one jam and one key log, and I can clear it, dry,** whatever tests I've spent or wrong pries I've made.
8. **Prying a key log never counts as wrong.**
9. **The ice jams' rules never reach the drive.** There, tests aren't counted and no pry is wrong.
10. **`f` leaves the timber, the water and the clock as waiting would, and never gets me a dunking.**
11. **While a log is held or timber is still stacked, `f` changes nothing but the news line.** Even the logs that a test has lit up stay lit.
12. **A clear river is never skipped unless I press `f`.**
13. **I can read the pile and see the stones with 16 colors, 256 or none.** No mark is drawn in its background's color.
14. **No flood takes my timber without the screen saying so,** at 60 by 20 and larger.

## Other rules
- A jam is two or more held logs that rest on one another. A single stranded log doesn't raise the water.
- If logs tie for the most strain, each is a key log. A log is the key even if another wedge holds all the same logs, so that prying it frees nothing else.
- Any wedged log can be pried, key or not. It lets go a second and a half later, and what it releases is worked out then. It doesn't go if it has come to rest on another held log by that time.
- Released logs run over rocks and sand, and over the bank if they're hemmed in. They settle once they're well past, or when they meet another pile. That can be right beside where they were, and then it's that pile's key that frees them. A run never carries off a pile that it meets.
- A running log throws a driver who has stood still on it for a second and a half, with a warning, even if it's still waiting to move. Every hop that lands starts that time again.
- A run sweeps a driver off a rock, a bar or a stepping stone and onto the timber. The bank, the dam and the boom are safe.
- Every rock and bar has stepping stones to one bank. Logs float over the stones.
- A hop from firm ground toward open water is refused. From a log, it's a dunking.
- A hop with nowhere to land goes by what the screen showed in the last half second, from where it showed the driver, even if a run has swept the driver up since. After a hop, it goes from where that hop would have landed in the picture. A shove in between changes nothing.
- A dunking only costs time: a swim to firm ground, and two seconds of shivering.
- A driver who rides a log to the mill steps onto the boom.
- A pole can't move a held log that others rest on. Shoving a pried log cancels the pry.
- The water shows over the banks, ankle deep, well before it's at its height. That does no harm.
- The gauge rounds up, so it shows its tenth cell before the flood starts.
- Water at its height carries off timber, and never ends the game. A flood takes one log at a time from the upstream end of a jam, and never the one that the driver is on.
- While other news or a warning has the news line, "FLOOD!" shows just below it, ahead of the list of keys. It goes as soon as the water falls.
- With 16 colors, ordinary logs are black with light marks, and only the big pines are red.
- The drive ends when no timber is left on the way, or when the time is up. Quitting prints the score.
- While the river is clear, the news line offers `f`, after any warning or other news. It stops offering once the round or the drive is over.
- `f` works from anywhere, even in the water or with a stuck peavey, and costs only the time that it skips.
- In that time the driver rides, swims or is swept up as usual, but no log throws them, and their balance is full afterward. News and a stuck peavey run out with the clock.
- Skipped time doesn't use up a late hop's half second. Just after `f`, a hop with nowhere to land goes by what the screen showed before it.
- When the river isn't clear, `f` says "There's still work to do.", which lasts as long as other news. A pried log is held until it lets go.
- On the instructions, a round's panel or the tally, `f` does nothing.

## Other rules of the ice jams
- The five jams have 10, 14, 18, 22 and 26 logs, of which at least 2, 3, 3, 4 and 5 are wedged. The river's number alone decides them.
- A jam's logs lie both across and along, at most 40 rows above the mill. None starts on ground, not even on a stepping stone. The key frees at least three others.
- The driver starts on the bank, with the whole jam and what holds it in view at 80 by 24.
- Over rivers 1 to 100, the wedged log that's farthest downstream, farthest upstream, longest or nearest midstream (the leftmost, on a tie) is the key in at most half of the jams.
- A pry is judged when it starts a log loosening. Space on a log that's already loosening is never wrong, even if it's no longer a key.
- Freed logs can fetch up on what's left of the jam, as in the drive, and that can make another log the key.
- While the peavey is stuck, Space says so wherever the driver is, and doesn't lengthen the wait. That news goes with the countdown, if it hasn't already.
- A tested log is free to test again until it's freed, even while it's loosening and its flashing hides the number. Its number goes as soon as a pry or a shove frees it. However soon it's caught again, testing it costs another test.
- The fifth round goes straight to the tally, which has all that its panel would.
- `i` works only on the opening instructions, which fit at 60 by 20. `n` and `r` stay with the ice jams.
- Quitting prints what all the rounds so far have delivered, out of all five rounds' timber.
