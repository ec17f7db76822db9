# Notes

## Open questions
- **Is being thrown by a running log allowed?** The spec says to run for the bank, and also that a hop onto wood never dunks you. So a running log throws only a driver who has stood still on it for a second and a half, with a warning. Every hop that lands starts that time again.
- **What does the rising water do?** The spec doesn't say. Here it carries off timber once it's at its height, and it never ends the game.
- **Should a freed jam always get away?** The spec says that everything lets go, and also that a key frees just what it was holding. Here freed logs stop if they meet another pile. For about 3 in 100 big releases, most of them are caught again within a second and a half, and that pile's key has to be pried too. The other way is for a run to carry off any pile that it meets, which frees logs that the key wasn't holding.
- **Is a log the key if prying it frees nothing else?** Here the key is the log under the most strain. In a pile that hangs on two wedges, the other may hold all the same logs, and for about 3 in 100 keys nothing else goes. The other way is to name the wedge that would free the most, which a player can't read from the strain alone.
- **Should a freed log throw the driver while it's still waiting to move?** A long jam unravels from the front, so a log at its tail can tumble in place for several seconds, and take over half a minute to pass the wedge. Here it throws a driver all the same. The other way is to cost balance only once it moves.

## Rules that must always hold
1. **The pile is what it looks like.** A log is held only if it lies against rock, sand or bank, or against a log that's held. The key log is the one that the most logs press on.
2. **Freeing a log releases just the logs that it was holding.** The rest stay where they are.
3. **I can clear every jam.** It has a key log, I can get to that without swimming, and prying it works.
4. **A hop that lands on wood that I can see never dunks me.**
5. **My score is the timber that reached the mill.** No log vanishes or counts twice.
6. **Logs are solid.** Two never lie in the same place.

## Other rules
- A jam is two or more held logs that rest on one another. A single stranded log doesn't raise the water.
- If logs tie for the most strain, each is a key log.
- Any wedged log can be pried, key or not. It lets go a second and a half later, and what it releases is worked out then.
- Released logs run over rocks and sand, and over the bank if they're hemmed in. They settle once they're well past, or when they meet another pile. That can be right beside where they were, and then it's that pile's key that frees them.
- A run sweeps a driver off a rock, a bar or a stepping stone and onto the timber. The bank, the dam and the boom are safe.
- Every rock and bar has stepping stones to one bank. Logs float over the stones.
- A hop from firm ground toward open water is refused. From a log, it's a dunking.
- A hop with nowhere to land goes by what the screen showed in the last half second, from where it showed the driver, even if a run has swept the driver up since. After a hop, it goes from where that hop would have landed in the picture. A shove in between changes nothing.
- A dunking only costs time: a swim to firm ground, and two seconds of shivering.
- A driver who rides a log to the mill steps onto the boom.
- A pole can't move a held log that others rest on. Shoving a pried log cancels the pry.
- The water shows over the banks, ankle deep, well before it's at its height. That does no harm.
- A flood takes one log at a time from the upstream end of a jam, and never the one that the driver is on.
- The drive ends when no timber is left on the way, or when the time is up. Quitting prints the score.
