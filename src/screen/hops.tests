// A hop at wood that the screen shows is dry, even if it comes up to half a second late.
import random
import extra/term_ui as ui
import ../game { Game }
import ../grid { Cell, Direction }
import ../helpers { on_a_key_log, wait }
import ../pictures { drive_in, with_run_out }
import ../view
import ./player { render, screen_sizes, ways_to_wood }

// Lets some ticks go by. At each, it tries on a copy of the game every hop that has had wood ahead
// of it on the screen in the last half second.
fn watch_hops(edit session: ui.Session, edit game: Game, ticks: Int) {
  var seen = List<List<Direction>>()
  for _ in 0..ticks {
    seen.push(ways_to_wood(edit session, edit game))
    for direction in Direction.all {
      if not seen.last_items(6).any(ways => ways.has(direction)) { continue }
      var hopped = copy game
      hopped.hop(direction)
      expect hopped.driver.dunkings == game.driver.dunkings
    }

    game.tick()
  }
}

// The wood and the driver are read off the screen, and not from the game. The key arrives up to 5
// ticks after the frame that the player went by.
test "a hop at wood on the screen never dunks, even if the key comes late" (seed: u16) {
  var game = Game.generate(seed), session = ui.Session.new((80, 24)), rng = random.new(seed)
  for _ in 0..60 {
    lines = render(edit session, edit game).text().lines().map(line => line.char_list())
    y = lines.find_where(line => line.has('@')) else panic("the driver is in view")
    x = lines[y].find('@') else panic("that line has the driver")
    direction = Direction.all[rng.below(4)]
    sees_wood = [1, 2, 3].any(distance => {
      line = lines.get(y + direction.dy * distance) else return false
      line.get(x + 2 * direction.dx * distance) is some(char) and "(═╭│╰".char_list().has(char)
    })

    wait(edit game, rng.below(6))
    if sees_wood {
      session.send_event(:key(view.hop_keys(direction)[rng.below(2)], :plain))
      _ = render(edit session, edit game)
      expect game.driver.dunkings == 0
    }
  }
}

test "a hop at wood on any screen never dunks, while a jam is tested, loosens and runs" (
  seed: u16,
) {
  var game = on_a_key_log(seed), rng = random.new(seed)
  var session = ui.Session.new(screen_sizes[rng.below(screen_sizes.size)])
  game.test_strain()
  watch_hops(edit session, edit game, 2)
  game.pry()
  for _ in 0..8 {
    if rng.choice(ways_to_wood(edit session, edit game)) is some(direction) { game.hop(direction) }
    game.test_strain()
    watch_hops(edit session, edit game, 7)
  }
}

test "a hop at wood on the screen never dunks, wherever the driver stands as a jam runs" {
  var drive = drive_in(with_run_out("""
    #============#
    #............#
    #.CCCC.......#
    #..BBBB....D.#
    #.....AAAA.D.#
    #..o..o..*.D.#
    #..........*.#
    """))
  _ = drive.pry(0)
  for _ in 0..12 { _ = drive.tick() }

  cell = Cell { x: each(0..14), y: each(0..7) }
  is_firm = drive.river.terrain(cell.x, cell.y) != :water
  if not is_firm and not drive.afloat.any(log => log.covers(cell)) { return }

  var game = Game.new(drive, cell), session = ui.Session.new(screen_sizes[0])
  watch_hops(edit session, edit game, 25)
}
