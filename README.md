# Spring Log Drive

Spring Log Drive is a game for the terminal, about bringing a winter's timber down a northern river to the mill. You hop from log to log, and when the drive jams, you find the key log, pry it loose and run for the bank. Your score is the board feet that you deliver.

    stet build
    tmp/main              # a new river
    tmp/main --river 2    # a river that you can come back to
    tmp/main --jams       # the ice jams, with or without --river

It needs a UTF-8 terminal, with 256 colors, 16 or none, and is best at 80 by 24 or larger. It saves nothing.

## Your first jam
Run `tmp/main --jams --river 7`, and press Enter. You're the `@/` on the left bank, and the news line at the bottom says "JAM of 10 logs 8 rows downstream ↓". You have a minute before it floods, and `p` pauses.

1. Type `jjjjjjjllllj`. That takes you down the bank, across two stepping stones and a rock, and onto the log that lies against the sandbar.
2. Press `t` to test that log. The five logs that press on it light up, and the news says "It sings under 5 logs. This is the key log! Pry it with Space."

       .:                              :.
       :.          (══════)  ╭╮╭╮      .:
       :.      (══════)  ╭╮  ││││      .:
       .:  (══════)(════)││  ││││      :.
       :.    (══════════)╰╯  ╰╯╰╯      .:
       .:▗▖    ▗▖    ▟▙  (══════)      .:
       :.            ≈~  @/▼▼▼▼ 5      .:
       .:                  ░░░░    ▗▖  .:

3. Press Space to pry it. The news says "It's giving way! Run for the bank!", so type `khhhh` straight away.
4. A second and a half after the pry, the news says "She hauls! 5 logs let go at once." Five seconds later it says "JAM of 5 logs here". Those hang on the rock, and have a key log of their own.

## How to play
| Key | What it does |
|-|-|
| Arrows, or `h` `j` `k` `l` | Hop to the nearest wood or ground, over two cells of water at most. On the bank, up and down follow the shore. |
| `z` `x` | Shove a log left or right. That's the log you're on, or from the ground, the nearest one on that side. |
| `t` | Test the log you're on for strain. |
| Space | Pry the log you're on. |
| `f` | Skip ahead, when there's nothing to do but wait. |
| `p`, `?` or Esc | Pause, and show the instructions. |
| `i` | Switch between the drive and the ice jams. This works only on the opening instructions. |
| `q` | Quit, and print your score. |

### Reading a jam
The current runs down the screen, so a log rests on whatever is directly below it. A log is *wedged* when only rock (`▟▙`), sand (`░░`) or bank holds it. Held logs that rest on one another make a *pile*, and a pile of two or more is a *jam*. The big red pines start most jams, unless you pole them clear.

A log's *strain* is the number of logs that press on it, directly or through others. The *key log* is the one under the most strain, and it's always wedged. Testing a log lights up all that press on it, for about as long as the news of it shows. It also leaves the log's strain on show, with a ▼ wherever it bears. The number covers one of those only if it has nowhere else to go.

You can pry any wedged log. It lets go a second and a half later, and runs downstream with the logs that it alone was holding. So a log that rests on two wedges stays until both are gone. Where a run has left a log on top of rock, sand or bank, that shows through as `█`, `░` or `:`, and it still holds whatever is behind it.

### Staying dry
`Safe`, at the top of the screen, shows which hops have somewhere to land. From firm ground, any other hop is refused. From a log it's a dunking, which only costs you time. A running log throws you in too, after a warning, if you stand still on it for a second and a half.

### The water and the clock
While there's a jam the water rises, but a single stranded log doesn't raise it. The map on the right shows where the trouble is. Soon after the gauge looks full, the river floods and carries logs away. "FLOOD!" shows only while the water is at its height, which for a jam of two logs can be just a moment.

The drive ends when no timber is left on the way, or after eight minutes. The river is *clear* once no timber is stacked at the landing and no log is held. Then `f` takes you straight to when a log is held again or play is over, as if you'd waited.

### The ice jams
This second way to play is about reading the pile. There are five rounds of three minutes, each with one standing jam, of 10 logs at first and 26 at last. Several logs are wedged, and just one is the key. When it has gone, each jam that's left has a key of its own.

- While any jam stands, the water rises steadily, and fills the gauge in a minute.
- You have three tests a round. It costs nothing to test a loose log, or one that you've already tested.
- Prying a jam's wedged log that isn't its key is a wrong pry. The log goes, but lets out no water. The gauge gains half its height, and your peavey, the tool that you pry with, is stuck for eight seconds.

Enter starts the next round, and the tally adds up all five.

## What's proved
`stet prove` shows that these hold for every river and every way of playing it. They're about the game's rules and not its screen or keyboard, and they count time in ticks, which are given here as tenths of a second. They cover every step of play that finishes without a crash. Finding the piles and their keys is also proved never to crash or hang.

### In both ways to play
- **The piles are what the logs make them.** A log is held exactly when it's aground, or rests on one that is, directly or through others. A running log isn't aground. Every held log is in exactly one pile, and no other log is in any. A pile's logs are joined by resting on one another, and two piles never rest on each other. No two logs ever overlap.
- **A pile stays put.** No held log moves or starts to run by itself, unless a pried log is loosening or the water is at its height. A pole never moves a held log that another rests on.
- **Every pile has a key log.** Its keys are exactly the logs under the most strain, and a log's strain is more than that of any log that rests on it. A test gives a log's true strain, and says "key" exactly when it's a key log of a jam.
- **Prying frees just what the log was holding.** Any held log that doesn't rest on another held log can be pried, and that includes every key. It starts to loosen, and prying it again doesn't delay that. When it lets go, it sets running exactly the logs that pressed on it and that nothing else holds. It runs too, unless it has come to rest on another held log since the pry.
- **A hop at wood is dry.** A hop at wood that's within three cells doesn't dunk you, even if you hop up to half a second late, and shove, test, pry or skip ahead in between. From a log, a hop at wood that's there now does take you one to three cells that way. A hop from firm ground never dunks you.
- **Only a running log throws you,** and only once your balance has run out, which takes a second and a half. A hop that lands restores it, and so does being anywhere but on a running log.
- **Your log carries you.** When you're on a log, you're where its wood is. As you wait, you stay on it until it reaches the mill or throws you, so a flood never takes it from under you.
- **The score adds up.** The timber that's delivered, lost, afloat and still stacked always comes to the winter's cut. What's delivered is just the logs that reached the mill's boom, and a log that drifts there is counted at once. Timber is lost only while the water is at its height.
- **Skipping ahead is safe.** On a clear river, it moves the clock on, never past the time limit, and stops only with a log held or play over. It loses no timber, never dunks you, ends with your balance full, and leaves your counts of tests and wrong pries as they were. On any other river it changes only the news, and once play is over it changes nothing.

### In the ice jams
- **A round opens with one jam,** which has all its logs, and with an empty gauge. The jam has one key log, which alone holds at least three others. This is checked on every jam as it's built, and building goes on until one passes.
- **A pry is wrong** exactly when it starts loosening a log that's in a jam and isn't a key. It then adds half the gauge, up to full.
- **The key is safe to pry.** Prying a jam's key log never counts as wrong, raises the water or sticks the peavey. With a free peavey the key always starts to loosen, whatever tests or wrong pries came before.
- **A stuck peavey pries nothing,** and the news says why. Its countdown starts at eight seconds, and never shows more. The news calls it stuck only while that countdown runs.
- **Testing a held log costs one test,** unless it's marked as tested already. With none left, that's refused, and the log isn't marked. Other tests are free.
- **No round is dropped, repeated or changed** by going on to the next.
- **The drive has none of these limits.** There, tests aren't counted, no pry is wrong and the peavey never sticks.

## What's only tested
`stet test` tries these on chosen and generated cases. None of them is proved, and nor is it proved that the rest of the game never crashes or hangs. Its indexes and sums are checked as it runs.

### The rules
- **Every jam can be reached.** On generated rivers, every place in the channel where a log could run aground is one hop from ground that you can get to dry, with no timber to help.
- **Every jam can be cleared.** A quick bot, a late one and a slow one play whole drives with the player's own moves. Before each pry, they check that every key can be reached dry from either bank. After it, the freed logs have to get past the wedge or fetch up on another pile, and the rest have to stay put. The quick bot and the late one have to empty the river.
- **Logs and water move as they should.** That covers the river's shape, how the current steers logs to the boom, how fast the water rises, and that a pried log lets go after a second and a half.
- **Several quick hops are dry,** when they were all aimed before the first.
- **A freed log loses its mark,** however soon it's caught again.
- **Skipping ahead is just like waiting.** It stops at the first moment that a log is held or play is over, with the timber, the water and the clock as waiting leaves them. Your log carries you meanwhile.

### The ice jams
- **Every round can be cleared, dry.** A bot that makes five hops a second and pries only keys has to deliver every log. After making every wrong pry that it can, it still has to empty the river in time.
- **The jams are fair.** Building always finds one, with the right number of logs and wedges, and all of it is in view at 80 by 24. No shortcut, such as picking the longest wedge, finds the key in more than half the jams of rivers 1 to 100.
- **The penalties are as described.** A round starts with three tests. Just the wrong pries are counted and stick the peavey, their logs let out no water, and the peavey comes free again.

### The screen and the keys
- **The screen is true.** Each cell in view is compared with the river and its logs, at six sizes from 24 by 12 to 160 by 50, as jams are tested, loosen and run. That includes ground that's under a log, and each tested log's number, arrows and lights. Hops at the wood that's shown are tried up to half a second late.
- **Every mark shows.** With 16 colors and with 256, a terminal emulator has to show all the marks that it does with none, each in another color than its background.
- **A flood is announced.** With keys pressed at random, "FLOOD!" has to show just while the water is at its height, without hiding other news or a warning.
- **The keys and gauges work.** Ten ticks take a second, each key does its job on the log underfoot, and the gauges, the panels and the tally show what the rules say. The example at the top of this page is a test too.

## The source
| File in src/ | What it has |
|-|-|
| grid, river | Places, and the river's bed and banks |
| timber, pile | A log, and what holds what |
| current, flood, drive | How logs move, how the water rises, and the whole drive |
| mode, jam | The two ways to play, and the jam that opens a round |
| driver, game, news, score, app | The player, one drive or round, what has just happened in it, what it comes to, and a sitting |
| late_hop | The proof that a late hop is dry |
| paint, scene, gauges, wording, view, main | The screen and the keys |
| play.tests | Whole drives and rounds, played by bots |
| screen/ | The tests of what's on the screen, with a file for each rule |
| bot.tests, helpers.tests, pictures.tests, tiles.tests, screen/player.tests | What the tests share |

Any other .tests file tests the module of the same name. test/run.stet types into the built program.
