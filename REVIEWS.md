# Reviews

## 2027-01-07, of 4e06406
I found one small bug, and nothing that breaks SPEC.md.

### Bug
**A tested log that's freed and caught again at once is still free to test.** It favors the player, and it's rare: a bot that pries only keys met a log that would do this in 9 of 20,000 rounds.

- **Input:** Round 4 of `--jams --river 129`. I replayed it in a `ui.Session` at 80 by 24, with no time between keys except as given.
  1. Type `jjjjjjlllkl`, Space and `hjhhh`, and wait five seconds.
  2. Type `lllkklllkkkt`. The log "creaks under 3 logs", and 2 tests are left.
  3. Type `jjjhjj`, Space and `kkhh`, and wait six and a half seconds. "She hauls!", and the tested log runs one row down and one cell right, where another jam catches it.
  4. Go back to that log, and press `t`.
- **Right answer:** Its number goes when it's freed, and step 4 leaves 1 test. NOTES.md says of a tested log, "If it's caught again, testing it costs another test."
- **What it did:** The number was back on the log in its new jam, without a test. Step 4 gave a reading, and still left 2 tests.

### For the owner to decide
1. **With `f`, a drive can be won in 45 seconds by one pry.** This is the open question in NOTES.md, and it follows the ticket, but it skips much more than the wait. The landing empties after about 46 seconds, when most of the timber is usually in the first jam. As that lets go, the river counts as clear.
   - In the built game with `--river 2`, I pressed Enter, nothing for 43 seconds, and then `jj`, Space and, two seconds later, `f`. Delivered went from 0 to 13,100 of 14,120, "A fine drive", with 7:15 left. The timber had got no farther than the first rock.
   - On 635 of rivers 1 to 1,000, doing nothing until the landing is empty leaves the river one pry from clear.
2. **A pried key can fail to go, without a word.** README.md allows for it, and a test expects it, but NOTES.md says that a pried log "lets go a second and a half later". In round 2 of `--jams --river 152`, type `jjjjjjlllkl`, Space, and within a second and a half `jllz`, which poles a held log under the key. Nothing moves, and the news still says "It's giving way! Run for the bank!" It never happened in 89,000 pries of one key at a time with no shoves.

### What I tried
- **The built game, in a terminal:** bad and extreme `--river` values, no terminal, each pause key twice, `i` twice, 18 seconds of rapid keys at 250 by 70, resizing down to 1 by 1 and back, Ctrl-Z and `fg`, Ctrl-C, and closing the terminal. The clock kept time. The slowest of 1,500 rivers took 0.3 seconds to build its five jams.
- **Erratic play:** 4,000 drives and 40,000 rounds, with tests, shoves, and right and wrong pries at random. Nothing panicked, no hop that `Safe` allowed was a dunking, and no log left the map or hung unheld for 45 seconds. Every four seconds, each key could be reached from both banks, and `f` on a clear river ended play with no dunking.
- **Late hops:** about 180,000 runs of up to five hops by one picture, with shoves in between. None was a dunking.
- **The proofs:** in a scratch copy, src/game.stet still proved when a wrong pry didn't stick the peavey, when Space on a log that rests on others did, and when a stuck peavey never came free. The real code does none of those. README.md called them proved.

## 2027-01-07, a second review, of 30d114e
The code hasn't changed since the review above, so its findings stand. I looked mostly at what the player sees, and found one more bug.

### Bug
**On a 16-color terminal, the stepping stones can't be seen, and about a third of the logs have no shape.** That's with `TERM` set to `xterm`, `linux` or `screen`. README.md asks only for a UTF-8 terminal. The drive and the ice jams both have it, and `NO_COLOR=1` gets around it.

- **Input:** `TERM=xterm tmp/main --jams --river 278` at 80 by 24, with `COLORTERM`, `TMUX` and `NO_COLOR` unset, and then Enter.
- **Right answer:** The stones and each log's ends show, as on the left. SPEC.md says that "a player who studies the pile can find" the key, and NOTES.md that "the pile is what it looks like". The instructions send the player out along the stones.
- **What it did:** It drew the stones cyan on cyan, so they look like open water. It drew three of the logs red on red, as plain red bars, which are `#` on the right. These are the jam's lowest rows:

      256 colors                            16 colors
                ╰╯(════════)                          ╰╯(════════)
                (════)(════)  (════)                  ############  ######
                (════)  (══════════)                  (════)  (══════════)
      ▗▖    ▗▖    ▟▙      ▟▙    ▗▖                      ▟▙      ▟▙

  The two short logs that lie end to end look like one big red pine. Read that way, the right wedge bears 7 logs and the left one 6. They really bear 5 and 6, so Space on the right one says "Wrong pry!"
- **How often:** Stones are never visible. Two such logs lie end to end in 131 of the 2,000 opening jams of rivers 1 to 400. Only in this one do they pass for a pine that changes the key.

### For the owner to decide
The first two are seen in round 1 of `--jams --river 7`, where `jjjjjjjlllk` leads to a wedged log that isn't the key.

1. **A flood can come and go without being announced.** Any other news hides "FLOOD! It's taking your logs." for five seconds, and lost timber isn't shown until the panel. Pry that log 31 seconds in, and type `jhhh`. The news said "Wrong pry!", "She hauls!" and "A log is aground here", and never "FLOOD!". Meanwhile the flood took 730 of the round's 1,660 board feet.
2. **The news says that the peavey is stuck for up to five seconds after it's free.** Pry that log at once, type `jhhh`, and press Space again 7.6 seconds later. The countdown went at 8 seconds, but "Your peavey is stuck." stayed until 12.6. A player who believes it waits while the water rises.
3. **The gauge looks full six seconds before the flood.** Left alone, a round shows all ten cells at 54 seconds, and loses its first log at 60. README.md says that the water "fills the gauge in a minute". The early warning may be welcome, but a full gauge doesn't tell the player that logs are going, which adds to the first point.

### What I tried
- **Terminals:** 256 colors, 16 colors, `NO_COLOR`, `TERM=dumb` and no `TERM`. I also sent pasted text, mouse reports, Ctrl-S and letters outside ASCII, which didn't stop or end play. Space that ends a pause doesn't pry. At 60 by 20, the drive's tally fits, and `r` starts afresh.
- **All 100,000 rivers that a drive can open on by chance:** none panicked, and each has a jam if it's left alone. Every rock, bar and stone can be reached from a bank with no timber to help.
- **4,100 drives in real time,** by a bot that starts up to 90 seconds late and takes the piles in any order. From firm ground it always had a dry way to the key. All of its 40,339 pries let go, no log that was held elsewhere moved, and every drive emptied the river in time.
- **The heaviest screen:** with 72 tested logs at 250 by 70, a tick and its frame took 8 ms in a `ui.Session`.
