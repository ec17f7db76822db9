# Notes

## Rules that must always hold
All but the last three hold in both the drive and the ice jams.

1. **The pile is what it looks like.** A log is held only if it lies against rock, sand or bank, or against a log that's held. The key log is the one that the most logs press on.
2. **Freeing a log releases just the logs that it was holding.** The rest stay where they are.
3. **I can clear every jam.** It has a key log, I can get to that without swimming, and prying it works.
4. **A hop that lands on wood that I can see never dunks me.**
5. **My score is the timber that reached the mill.** No log vanishes or counts twice.
6. **Logs are solid.** Two never lie in the same place.
7. **`f` skips only the wait, and nothing is skipped unless I press it.** It leaves the timber, the water and the clock as waiting would, and never gets me a dunking. While a log is held or timber is still stacked, it changes nothing but the news line, so even the logs that a test has lit up stay lit.
8. **I can read the pile and see the stones with 16 colors, 256 or none.** No mark is drawn in its background's color.
9. **No flood takes my timber without the screen saying so,** at 60 by 20 and larger.
10. **Every round of the ice jams opens with one jam and one key log, and I can clear it, dry,** whatever tests I've spent or wrong pries I've made.
11. **Prying a key log never counts as wrong.**
12. **The ice jams' rules never reach the drive.** There, tests aren't counted and no pry is wrong.

## Other rules
These are the ones that neither SPEC.md nor README.md gives.

### Logs and jams
- If logs tie for the most strain, each is a key log. A log is the key even if another wedge holds all the same logs, so that prying it frees nothing else.
- A pried log is held until it lets go, and what it releases is worked out then. Shoving it cancels the pry.
- Released logs run over rocks and sand, and over the bank if they're hemmed in. They settle once they're well past, or when they meet another pile, which they never carry off. That can be what's left of their own jam, and it can make another log the key.
- Every rock and bar has stepping stones to one bank. Logs float over the stones.
- A tested log stays tested until a pry or a shove frees it, even while it's loosening and its flashing hides the number. Then the number goes at once, however soon the log is caught again. In the ice jams, it's free to test until then, and costs another test afterward.

### The driver
- A hop with nowhere to land goes by what the screen showed in the last half second, from where it showed the driver, even if a run has swept the driver up since. After a hop, it goes from where that hop would have landed in the picture. A shove in between changes nothing, and time that `f` skips doesn't use up the half second.
- A running log throws a driver who stands still on it even if it's still waiting to move.
- A run sweeps a driver off a rock, a bar or a stepping stone and onto the timber. The bank, the dam and the boom are safe.
- A dunking is a swim to firm ground, and then two seconds of shivering.
- A driver who rides a log to the mill steps onto the boom.

### The water
- The water shows over the banks, ankle deep, well before it's at its height. That does no harm.
- A flood takes one log at a time, from the upstream end of a jam. It never ends the game.

### Skipping ahead
- `f` works from anywhere, even in the water or with a stuck peavey, but does nothing on the instructions, a round's panel or the tally. In the time that it skips, the driver rides, swims or is swept up as usual, though no log throws them, and news and a stuck peavey run out with the clock.
- While the river is clear and play isn't over, the news line offers `f`, after any warning or other news. When the river isn't clear, `f` says "There's still work to do.", which lasts as long as other news, unless a skip takes it back. The news that it covered then has the rest of its time.

### The screen
- While other news or a warning has the news line, "FLOOD!" shows just below it, ahead of the list of keys.
- With 16 colors, ordinary logs are black with light marks, and only the big pines are red.

### The ice jams
- The five jams have 10, 14, 18, 22 and 26 logs, of which at least 2, 3, 3, 4 and 5 are wedged. The river's number alone decides them.
- A jam's logs lie both across and along, at most 40 rows above the mill. None starts on ground, not even on a stepping stone.
- The driver starts on the bank, with the whole jam and what holds it in view at 80 by 24.
- Over rivers 1 to 100, the wedged log that's farthest downstream, farthest upstream, longest or nearest midstream (the leftmost, on a tie) is the key in at most half of the jams.
- A pry is judged when it starts a log loosening. Space on a log that's already loosening is never wrong, even if it's no longer a key.
- While the peavey is stuck, Space says so wherever the driver is, and doesn't lengthen the wait.
- The fifth round goes straight to the tally, which has all that its panel would. There, `n` and `r` stay with the ice jams.
- Both sets of instructions fit at 60 by 20.
- Quitting prints what all the rounds so far have delivered, out of all five rounds' timber.
