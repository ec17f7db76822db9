// The screen is true: each cell shows the wood or the ground that's there.
import random
import extra/term_ui as ui
import ../drive { Drive }
import ../game { Game }
import ../grid { Cell, Side }
import ../helpers { biggest_piles_key, on_a_key_log, wait }
import ../pictures { drive_in, river_in, with_run_out }
import ../tiles { tiles_on }
import ../timber { Timber }
import ./player { render, screen_sizes }

fn expect_true_picture(game: Game, size: (Int, Int)) {
  var shown = copy game, session = ui.Session.new(size)
  for cell, tile in tiles_on(render(edit session, edit shown), game.driver.spot.cell) {
    expect tile.is_driver() == (cell == game.driver.spot.cell)
    if tile.is_driver() { continue }

    expect tile.is_wood() == game.drive.afloat.any(log => log.covers(cell))
    terrain = game.drive.river.terrain(cell.x, cell.y)
    if not tile.is_wood() {
      if game.drive.river.contains(cell) { expect tile.terrain() == terrain }
    } else if not tile.has_number() {
      // Wood never hides anything that could hold a log.
      expect tile.ground_beneath() == if terrain.stops_logs { terrain } else { none }
    }
  }
}

test "the screen shows the river, the woods, the logs and the driver" {
  var game = Game.generate(1), session = ui.Session.new((80, 24))
  text = render(edit session, edit game).text()
  for glyph in ["~", "▲", "(══", "@"] { expect text.contains(glyph) }
}

test "the driver is in view on a screen of any size" (columns: u8, rows: u8) {
  var game = Game.generate(1), session = ui.Session.new((Int(columns), Int(rows)))
  text = render(edit session, edit game).text()
  if columns >= 10 and rows >= 6 { expect text.contains("@") }
}

test "every cell shows what's there, as a key log is tested, loosens and runs" {
  var game = on_a_key_log(each(1..=3))
  for size in screen_sizes { expect_true_picture(game, size) }
  game.test_strain()
  for size in screen_sizes { expect_true_picture(game, size) }

  game.pry()
  for _ in 0..6 {
    wait(edit game, 6)
    expect game.drive.afloat.any(log => log.motion is not :floating)
    for size in screen_sizes { expect_true_picture(game, size) }
  }
}

test "every cell shows what's there, in the piles that earlier runs have left" (seed: u16) {
  set_time_limit(120s)
  var drive = on_a_key_log(seed).drive, rng = random.new(seed)
  for _ in 0..4 {
    key = biggest_piles_key(drive) else break
    var game = Game.new(drive, key.cell(1))
    game.test_strain()
    expect_true_picture(game, screen_sizes[rng.below(screen_sizes.size)])

    _ = drive.pry(drive.afloat.find(key) else panic("the key is afloat"))
    for _ in 0..rng.between(20, 100) { _ = drive.tick() }
  }
}

test "every cell shows what's there, however a log lies on rock, sand or bank" {
  river = river_in(with_run_out("#============#\n##.*.::.....##\n##...::.....##"))
  log = Timber { id: 0, x: each(1..6), y: 1, lie: each(:across, :along), length: 3 }
  var game = Game.new(Drive.new(river, [log], [], random.new(1)), log.cell(each(0..3)))
  for size in [(80, 24), (115, 24)] { expect_true_picture(game, size) }
  game.test_strain()
  for size in [(80, 24), (115, 24)] { expect_true_picture(game, size) }
}

test "every cell shows what's there, from both banks and from the dam to the mill" {
  drive = on_a_key_log(4).drive
  for y in 0..=drive.river.boom_row() by 16 {
    for side in Side.all {
      game = Game.new(drive, Cell { x: drive.river.rows[y].shore(side), y })
      for size in screen_sizes { expect_true_picture(game, size) }
    }
  }
}

test "a rock still shows when a freed log has come to rest on top of it" {
  var drive = drive_in(with_run_out("""
    #============#
    #...BBB......#
    #...AAAA.....#
    #....*.......#
    #......CCC...#
    #.......*....#
    """))

  // A runs onto its rock and fetches up on C. Now the rock holds B, which freeing C won't release.
  _ = drive.pry(0)
  for _ in 0..40 { _ = drive.tick() }
  rock = Cell { x: 5, y: 3 }
  expect drive.afloat[0].covers(rock) and drive.afloat[1].is_aground(drive.river)

  var game = Game.new(drive, Cell { x: 0, y: 0 }), session = ui.Session.new((80, 24))
  shown = tiles_on(render(edit session, edit game), game.driver.spot.cell)
  expect shown.get(rock) is some(tile) and tile.is_wood() and tile.terrain() == :rock
}

test "a round opens on the bank, with the whole jam and what holds it in view" (seed: u32) {
  set_time_limit(120s)
  var game = Game.ice_jam(seed, seed % 5), session = ui.Session.new((80, 24))
  start = game.driver.spot.cell
  expect game.drive.river.terrain(start.x, start.y) == :bank
  shown = tiles_on(render(edit session, edit game), start)
  for log in game.drive.afloat {
    for offset in 0..log.length {
      expect shown.has(log.cell(offset)) and shown.has(log.cell(offset).toward(:down, 1))
    }
  }

  for size in screen_sizes { expect_true_picture(game, size) }
}
