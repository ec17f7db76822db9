// Every mark shows with 16 colors and with 256, as it does with none.
import colors { ColorSupport }
import extra/term_ui as ui
import extra/tui { Frame }
import ../flood
import ../game { Game }
import ../grid { Cell }
import ../helpers { biggest_piles_key, on_a_key_log, wait }
import ../jam
import ../tiles { visible_text }
import ./player { render, squeezed }

// What a terminal with this palette makes of the game's screen.
fn on_terminal(take game: Game, size: (Int, Int), palette: ColorSupport) -> Frame {
  var session = ui.Session.new(size), display = tui.Display.new(tui.Modes { palette })
  var pane = tui.Pane.new(size.0, size.1, 0)
  _ = pane.push(display.draw(render(edit session, edit game, palette)))
  pane.frame(0)
}

fn expect_every_mark_shows(game: Game) {
  for size in [(80, 24), (115, 50)] {
    plain = on_terminal(game, size, :no_color).text()
    for palette in [ColorSupport.ansi16, :ansi256] {
      expect squeezed(visible_text(on_terminal(game, size, palette))) == squeezed(plain)
    }
  }
}

test "every mark shows in any palette, as a flooding jam is tested, loosens and runs" (seed: u16) {
  set_time_limit(120s)
  var drive = if seed % 2 == 0 { on_a_key_log(seed).drive } else { jam.generate(seed, seed % 5) }
  while drive.water < flood.crest { _ = drive.tick() }
  key = biggest_piles_key(drive) else panic("a flood has a jam")
  var game = Game.new(drive, key.cell(1))
  game.test_strain()
  expect_every_mark_shows(game)

  // The driver stays on the log, and so is thrown, swims and shivers.
  game.pry()
  for _ in 0..12 {
    wait(edit game, 7)
    expect_every_mark_shows(game)
  }
}

test "every mark shows in any palette, on each log of a jam that's tested" {
  drive = each(on_a_key_log(1).drive, jam.generate(278, 0), jam.generate(278, 4))
  for log in drive.afloat {
    var game = Game.new(drive, log.cell(0))
    game.test_strain()
    expect_every_mark_shows(game)
  }
}

test "every mark shows in any palette, from the dam to the mill" {
  drive = on_a_key_log(4).drive
  for y in 0..=drive.river.boom_row() by 16 {
    expect_every_mark_shows(Game.new(drive, Cell { x: drive.river.rows[y].shore(:left), y }))
  }
}
