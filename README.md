# Spring Log Drive

Bring a winter's timber down a northern river to the mill. Hop from log to log, and when the drive jams, find the key log, pry it loose and run for the bank. Your score is the board feet delivered.

    stet build
    tmp/main              # a new river
    tmp/main --river 2    # a river that you can come back to
    tmp/main --jams       # the ice jams, with or without --river

It needs a UTF-8 terminal, with 256 colors, 16 or none, and is best at 80 by 24 or larger. It saves nothing.

| Key | What it does |
|-|-|
| Arrows, or `h` `j` `k` `l` | Hop to the nearest wood or ground, over two cells of water at most. On the bank, up and down follow the shore. |
| `z` `x` | Shove left or right: the log you're on, or from the ground, the nearest one on that side |
| `t` | Test the log you're on for strain |
| Space | Pry the log you're on |
| `f` | Skip ahead: once no timber is stacked at the landing and no log is held, go straight to when a log is held again or play is over, as if you'd waited |
| `p`, `?` or Esc | Pause, and show the instructions |
| `i` | On the opening instructions, switch between the drive and the ice jams |
| `q` | Quit |

## Reading a jam
          (══════)  ╭╮
      (════)        ││
        (══════)    ╰╯
             4▼▼═══════)    <- the key log, tested
    ▗▖    ▗▖  ▟▙

The current runs down the screen, so a log rests on whatever is directly below it. Its strain is the number of logs that press on it, directly or through others. The key log is the one under the most strain, and it's always hard against rock, sand or bank. Testing a log lights up all that press on it, and leaves its strain on show, with a ▼ wherever it bears. The number covers one of those only if it has nowhere else to go. A log that rests on two wedges stays until both are gone. Where a run has left a log on top of rock, sand or bank, that shows through as `█`, `░` or `:`, and it still holds whatever is behind it.

The big red pines start most jams, unless you pole them clear. A jam is two or more held logs that rest on one another, and while there's one the water rises. A single stranded log doesn't raise it. Soon after the gauge looks full, the river floods and carries logs away. "FLOOD!" shows only while the water is at its height, which for a jam of two logs can be just a moment.

The map on the right shows where the trouble is, and `Safe` shows which hops have somewhere to land. From firm ground, any other hop is refused. From a log it's a dunking, which only costs you time. A running log throws you in too, after a warning, if you stand still on it for a second and a half.

The drive ends when no timber is left on the way, or after eight minutes. Quitting prints your score.

## The ice jams
This second way to play is about reading the pile. There are five rounds of three minutes, each with one standing jam, of 10 logs at first and 26 at last. Several logs are wedged, and just one is the key. When it has gone, each jam that's left has a key of its own.

- While any jam stands, the water rises steadily, and fills the gauge in a minute.
- You have three tests a round. A loose log is free, and so is one that you've already tested.
- Prying a jam's wedged log that isn't its key is a wrong pry. The log goes, but lets out no water. The gauge gains half its height, and your peavey is stuck for eight seconds.

Enter starts the next round, and the tally adds up all five.

## What's proved
The proofs are about the game's rules, and count time in ticks. For all of them, it's only tested that ten ticks take a second, that each key does its job on the log underfoot, and that the screen shows what the rules say.

### In both ways to play
- **What's held.** A log is held exactly when it's aground, or rests on one that is, directly or through others. A running log rides over the ground, so it isn't aground.
- **A pile stays put.** No held log moves or starts to run by itself, unless a pried log is loosening or the water is at its height. A pole never moves a held log that another rests on.
- **Piles.** Every held log is in exactly one pile, and no other log is in any. A pile's logs are joined by resting on one another, and two piles never rest on each other.
- **The key.** A log's strain is the number of logs that press on it, so it's more than that of any log that rests on it. Every pile has a key log, and its keys are exactly the logs under the most strain.
- **Testing.** A test gives a log's true strain, and says "key" exactly when it's a key log of a jam.
- **Prying.** Any held log that doesn't rest on another held log can be pried, and that includes every key. It starts to loosen, and prying it again doesn't delay that.
- **Letting go.** When a pried log lets go, it sets running exactly the logs that pressed on it and that nothing else holds. It runs too, unless it has come to rest on another held log since the pry. That it lets go after a second and a half, and that those logs then float clear, is only tested.
- **Hopping.** A hop at wood that's within three cells doesn't dunk you, even if you hop up to half a second late, and shove, test, pry or press `f` in between. Several quick hops, all aimed before the first, are only tested. From a log, a hop at wood that's there now does take you one to three cells that way. A hop from firm ground never dunks you.
- **Balance.** If you stand still, only a running log can throw you, and only once your balance has run out. That takes a second and a half. A hop that lands restores it, and so does being anywhere but on a running log.
- **Riding.** When you're on a log, you're where its wood is. Unless you hop or are thrown, it carries you until it reaches the mill, so a flood never takes it from under you.
- **The score.** The timber that's delivered, lost, afloat and still stacked always adds up to the winter's cut. What's delivered is just the logs that reached the mill's boom, and a log that drifts there is counted at once. Timber is lost only while the water is at its height. How a log gets to the boom is only tested.
- **Logs are solid.** No two ever overlap.
- **Skipping ahead.** The river is clear exactly when no timber is stacked and no log is held. `f` then moves the clock on, never past the time limit, and stops only with a log held or play over. No timber is lost meanwhile. That it stops at the first such moment, with the timber, the water and the clock just as waiting leaves them, is only tested. So is that your log carries you through the time that's skipped.
- **Skipping is safe.** It never dunks you, ends with your balance full, and leaves your tests and wrong pries as they were. If the river isn't clear it changes only the news, and once play is over it changes nothing.

### In the ice jams
- **The opening jam.** A round opens with an empty gauge, and with all its logs in one jam. That has one key log, which alone holds at least three others. This is checked on every jam as it's built, and building goes on until one passes. That one always does is only tested.
- **Wrong pries.** A pry is wrong exactly when it starts loosening a log that's in a jam and isn't a key. It then adds half the gauge, up to full. It's only tested that the log lets out no water when it goes, and that just these pries are counted and stick the peavey.
- **The key is safe to pry.** Prying a jam's key log never counts as wrong, raises the water or sticks the peavey. With a free peavey the key always starts to loosen, whatever tests or wrong pries came before.
- **A stuck peavey** does nothing but say so. Its countdown starts at eight seconds, and never shows more. The news calls it stuck only while that countdown runs. That it then comes free is only tested.
- **The cost of a test.** Testing a held log costs one test, unless it's marked as tested already. With none left, that's refused, and the log isn't marked. Other tests are free. It's only tested that a round starts with three, and that a freed log loses its mark, however soon it's caught again.
- **The rounds.** Going on to the next round changes no round, and drops or repeats none.
- **The drive has none of this.** There, tests aren't counted, no pry is wrong and the peavey never sticks.

Finding the piles and their keys is proved never to crash or hang. The rest of the game isn't: its rules are proved for every step that finishes, and its indexes and sums are checked as it runs.

## What's only tested
- **That every jam can be reached.** On generated rivers, every place in the channel where a log could run aground is one hop from ground that you can get to dry, with no timber to help.
- **That every jam can be cleared.** Bots play whole drives with the player's own moves: one that's quick, one that starts up to 100 seconds late, and one that takes up to a minute over each jam. Before each pry, a bot checks that it could get to every key of every pile from either bank, dry and with no help from drifting timber. After it, the freed logs have to get past the wedge or fetch up on another pile, and the rest have to stay put. The first two bots have to empty the river.
- **That every round of the ice jams can be cleared, dry.** A bot makes five hops a second, and runs for the bank after each pry. Prying only keys, it has to deliver every log. After making every wrong pry that it can, it still has to empty the river in time. It's never dunked.
- **That the ice jams are fair.** That covers how many logs there are, how they lie and how many are wedged, that the whole jam is in view at 80 by 24, and that no shortcut, such as the longest wedge or the one farthest downstream, finds the key in more than half the jams of rivers 1 to 100.
- **That the screen is true.** Each cell in view is compared with the river and its logs, at six sizes from 24 by 12 to 160 by 50, as a key log is tested, loosens and runs, and in the piles that runs leave behind. That includes ground that's under a log, and each tested log's number, arrows and light. At those sizes and times, hops at the wood that's shown are tried up to half a second late.
- **That every mark shows.** With 16 colors and with 256, a terminal emulator has to show all the marks that it does with none, each in another color than its background. That's tried from the dam to the mill, and as a flooding jam is tested, loosens and runs.
- **That a flood is announced.** With keys pressed at random, "FLOOD!" has to show just while the water is at its height, without hiding other news or a warning.
- The river's shape, how the current steers, how fast the water rises, the keys, the gauges, the panels and the tally.

## The source
| File in src/ | What it has |
|-|-|
| grid, river | Places, and the river's bed and banks |
| timber, pile | A log, and what holds what |
| current, flood, drive | How logs move, how the water rises, and the whole drive |
| mode, jam | The two ways to play, and the jam that opens a round |
| driver, game, news, score, app | The player, one drive or round, what has just happened in it, what it comes to, and a sitting |
| late_hop | The proof that a late hop is dry |
| paint, scene, gauges, wording, view, main | The screen and the keys |
