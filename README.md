# Spring Log Drive

Bring a winter's timber down a northern river to the mill. Hop from log to log, and when the drive jams, find the key log, pry it loose and run for the bank. Your score is the board feet delivered.

    stet build
    tmp/main              # a new river
    tmp/main --river 2    # a river that you can come back to

It needs a UTF-8 terminal, and is best at 80 by 24 or larger. It saves nothing.

| Key | What it does |
|-|-|
| Arrows, or `h` `j` `k` `l` | Hop to the nearest wood or ground, over two cells of water at most. On the bank, up and down follow the shore. |
| `z` `x` | Shove left or right: the log you're on, or from the ground, the nearest one on that side |
| `t` | Test the log you're on for strain |
| Space | Pry the log you're on |
| `p`, `?` or Esc | Pause, and show the instructions |
| `q` | Quit |

## Reading a jam
          (══════)  ╭╮
      (════)        ││
        (══════)    ╰╯
             4▼▼═══════)    <- the key log, tested
    ▗▖    ▗▖  ▟▙

The current runs down the screen, so a log rests on whatever is directly below it. Its strain is the number of logs that press on it, directly or through others. The key log is the one under the most strain, and it's always hard against rock, sand or bank. Testing a log lights up all that press on it, and leaves its strain on show, with a ▼ wherever it bears. A log that rests on two wedges stays until both are gone.

The big red pines start most jams, unless you pole them clear. While there's a jam the water rises, and once it tops the banks it carries logs away. You have eight minutes. The map on the right shows where the trouble is, and `Safe` shows which hops have somewhere to land.

## What's proved
- A log counts as held exactly when it's aground, or a chain of logs, each directly above the next, leads from it to one that is. A running log rides over the ground, so it isn't aground.
- A log bears more strain than any log that rests on it. A held log can be pried unless it rests on another held log. Sorting logs into piles, and picking the key of each, are only tested.
- When a pried log lets go, it sets running exactly the logs that pressed on it and that nothing else holds, and leaves the others as they were. That those then float clear, and that the rest stay put, is only tested.
- A hop with wood within reach doesn't dunk you, whether the wood is there now or is in one of the last few pictures that the game remembers. A hop that lands restores your balance, and a log can't throw you until that has run down, a tick at a time. That the screen shows that same wood, and that the pictures cover half a second, is only tested.
- The timber that's delivered, lost, afloat and still stacked always adds up to the winter's cut. That it's delivered only at the mill is only tested.
- No two logs ever overlap.

## What's only tested
That every jam can be reached and cleared. A bot plays whole drives on generated rivers with the player's own moves, and checks that it could get to each key log that it frees from either bank, dry and with no help from drifting timber. The current, the flood, the keys and the screen are only tested too. Indexes and sums are checked at run time.

## The source
| File in src/ | What it has |
|-|-|
| grid, river | Places, and the river's bed and banks |
| timber, pile | A log, and what holds what |
| current, flood, drive | How logs move, how the water rises, and the whole drive |
| driver, game, app | The player, one game, and a sitting |
| scene, gauges, wording, view, main | The screen and the keys |
