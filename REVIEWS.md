# Reviews

## 2027-01-07, of 4e06406
I found one small bug, and nothing that breaks SPEC.md.

### Bug
**A tested log that's freed and caught again at once is still free to test.** It favors the player, and it's rare: a bot that pries only keys met a log that would do this in 9 of 20,000 rounds.

- **Input:** Round 4 of `--jams --river 129`. I replayed it in a `ui.Session` at 80 by 24, with no time between keys except as given.
  1. Type `jjjjjjlllkl`, Space and `hjhhh`, and wait five seconds.
  2. Type `lllkklllkkkt`. The log "creaks under 3 logs", and 2 tests are left.
  3. Type `jjjhjj`, Space and `kkhh`, and wait six and a half seconds. "She hauls!", and the tested log runs one row down and one cell right, where another jam catches it.
  4. Go back to that log, and press `t`.
- **Right answer:** Its number goes when it's freed, and step 4 leaves 1 test. NOTES.md says of a tested log, "If it's caught again, testing it costs another test."
- **What it did:** The number was back on the log in its new jam, without a test. Step 4 gave a reading, and still left 2 tests.

### For the owner to decide
1. **With `f`, a drive can be won in 45 seconds by one pry.** This is the open question in NOTES.md, and it follows the ticket, but it skips much more than the wait. The landing empties after about 46 seconds, when most of the timber is usually in the first jam. As that lets go, the river counts as clear.
   - In the built game with `--river 2`, I pressed Enter, nothing for 43 seconds, and then `jj`, Space and, two seconds later, `f`. Delivered went from 0 to 13,100 of 14,120, "A fine drive", with 7:15 left. The timber had got no farther than the first rock.
   - On 635 of rivers 1 to 1,000, doing nothing until the landing is empty leaves the river one pry from clear.
2. **A pried key can fail to go, without a word.** README.md allows for it, and a test expects it, but NOTES.md says that a pried log "lets go a second and a half later". In round 2 of `--jams --river 152`, type `jjjjjjlllkl`, Space, and within a second and a half `jllz`, which poles a held log under the key. Nothing moves, and the news still says "It's giving way! Run for the bank!" It never happened in 89,000 pries of one key at a time with no shoves.

### What I tried
- **The built game, in a terminal:** bad and extreme `--river` values, no terminal, each pause key twice, `i` twice, 18 seconds of rapid keys at 250 by 70, resizing down to 1 by 1 and back, Ctrl-Z and `fg`, Ctrl-C, and closing the terminal. The clock kept time. The slowest of 1,500 rivers took 0.3 seconds to build its five jams.
- **Erratic play:** 4,000 drives and 40,000 rounds, with tests, shoves, and right and wrong pries at random. Nothing panicked, no hop that `Safe` allowed was a dunking, and no log left the map or hung unheld for 45 seconds. Every four seconds, each key could be reached from both banks, and `f` on a clear river ended play with no dunking.
- **Late hops:** about 180,000 runs of up to five hops by one picture, with shoves in between. None was a dunking.
- **The proofs:** in a scratch copy, src/game.stet still proved when a wrong pry didn't stick the peavey, when Space on a log that rests on others did, and when a stuck peavey never came free. The real code does none of those. README.md called them proved.
