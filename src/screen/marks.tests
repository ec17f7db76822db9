// What a test puts on the screen: the log's number and arrows, and the lights on its load.
import random
import extra/term_ui as ui
import ../app { App }
import ../bot
import ../game { Game }
import ../grid { Cell }
import ../helpers { on_a_key_log }
import ../pictures { game_in, letters, two_rocks, with_run_out }
import ../pile
import ../tiles { Tile, tiles_on }
import ./player {
  in_round, lit_on, news_row, render, render_app, screen_sizes, squeezed, text_after, ways_to_wood,
}

// A tested log has its strain on one cell, and a ▼ on every other that bears. The number hides a ▼
// or the ground only if there's no plain cell for it.
fn expect_true_marks(shown: Map<Cell, Tile>, game: Game, at: Size) {
  river = game.drive.river
  logs = game.drive.afloat
  is_held = pile.held(river, logs)
  var numbers = List<Int>(), hides_a_mark = false, has_plain_cell = false
  for offset in 0..logs[at].length {
    cell = logs[at].cell(offset)
    tile = shown.get(cell) else return
    if tile.is_driver() { continue }

    below = cell.toward(:down, 1)
    bears = not logs[at].covers(below)
      and (river.terrain(below.x, below.y).stops_logs
        or logs.find_where(log => log.covers(below)) is some(other) and is_held[other])
    is_plain = not bears and not river.terrain(cell.x, cell.y).stops_logs
    if is_plain { has_plain_cell = true }
    if tile.text.trim().to_int() is some(number) {
      numbers.push(number)
      hides_a_mark = not is_plain
    } else {
      expect tile.text.contains("▼") == bears
    }
  }

  expect numbers == [pile.strain(logs, at)] and not (hides_a_mark and has_plain_cell)
}

test "t shows a log's strain and where it bears, and names the key log" {
  var game = game_in(two_rocks, 5, 6), session = ui.Session.new((80, 24))
  session.send_keys("t")
  text = render(edit session, edit game).text()
  expect text.contains(" 3▼▼══@/") and text.contains("It sings under 3 logs. This is the key log!")
}

test "t lights up just the logs that press on the tested one, and marks where that one bears" {
  // The last part is the tested log's cells, each by its last character.
  (x, y, lit, marks) = each(
    (5, 6, "CDE", "3▼═/"),
    (9, 6, "D", "1▼/"),
    (6, 5, "", "0▼/▼▼"),
    (3, 3, "E", "/1▼"),
    (5, 8, "", "═/)"),
  )

  var game = game_in(two_rocks, x, y)
  var session = ui.Session.new(each(screen_sizes[1..]))
  session.send_keys("t")
  shown = tiles_on(render(edit session, edit game), Cell { x, y })

  logs = game.drive.afloat
  for cell, tile in shown {
    expect tile.style.underline
      == logs.any(log => log.covers(cell) and lit.contains(letters([log])))
  }

  tested = logs.first_where(log => log.covers(Cell { x, y })) else panic("the driver is on a log")
  for offset, mark in marks.char_list() {
    expect shown.get(tested.cell(offset)) is some(tile) and tile.text.ends_with("{mark}")
  }
}

test "the marks and lights stay true as the driver tests log after log" (seed: u16) {
  set_time_limit(120s)
  var game = on_a_key_log(seed), rng = random.new(seed)
  var session = ui.Session.new(screen_sizes[rng.between(2, 4)])
  logs = copy game.drive.afloat
  for _ in 0..12 {
    game.test_strain()
    shown = tiles_on(render(edit session, edit game), game.driver.spot.cell)
    for at, log in logs {
      if game.tested.has(log.id) { expect_true_marks(shown, game, at) }
    }

    if game.driver.underfoot(logs) is some(at) and pile.held(game.drive.river, logs)[at] {
      for other, presses in pile.load(logs, at) {
        tile = shown.get(logs[other].cell(0)) else continue
        expect tile.style.underline == (presses and other != at)
      }
    }

    game.hop(rng.choice(ways_to_wood(edit session, edit game)) else break)
  }
}

test "a tested log doesn't bear on one that's only drifting by below it" {
  picture = with_run_out("#============#\n#..AAAAA.....#\n#...*.BBB....#")
  var game = game_in(picture, 5, 1), session = ui.Session.new((80, 24))
  session.send_keys("t")
  expect render(edit session, edit game).text().contains(" 0▼▼@/═══)")
}

test "a tested log shows where it bears, even if that's only at its left end" {
  picture = with_run_out("#============#\n#.BBB........#\n#AAAA........#\n##...........#")
  var game = game_in(picture, 4, 2), session = ui.Session.new((80, 24))
  session.send_keys("t")
  expect render(edit session, edit game).text().contains("▼▼ 1══@/")
}

test "a log that was tested earlier still lights up when it presses on the next one" {
  var game = game_in(two_rocks, 4, 5), session = ui.Session.new((80, 24))
  session.send_keys("tjt")
  shown = tiles_on(render(edit session, edit game), Cell { x: 4, y: 6 })
  expect shown.get(Cell { x: 6, y: 5 }) is some(tile) and tile.style.underline
}

test "other news puts out a test's lights, though f's doesn't, and the number stays" {
  var app = in_round(1), session = ui.Session.new((80, 24))
  groan = "It's wedged, and groans under 4 logs. Another bears more."
  steps: [(Str, Str, Int)] = [
    ("jjjjjjjlllkt", groan, 4),
    ("f", "There's still work to do.", 4),
    ("z", "There's too much weight on it for a pole.", 0),
    ("t", groan, 4),
  ]

  for (keys, news, lit) in steps {
    text = text_after(edit session, edit app, keys)
    expect text.lines()[news_row].trim() == news and text.contains("Tests left 2")
    expect lit_on(app.game).size == lit
    shown = tiles_on(render_app(edit session, edit app), app.game.driver.spot.cell)
    expect shown.values().filter_map(tile => tile.text.trim().to_int()) == [4]
  }
}

test "with no tests left, t shows nothing new, but still lights up for a log that was tested" {
  var game = game_in(two_rocks, 3, 3, :ice_jams)
  var session = ui.Session.new((80, 24))
  session.send_keys("tktjjjltjt")
  frame = render(edit session, edit game)
  expect frame.text().contains("No tests left. Read the pile.")
  for cell, tile in tiles_on(frame, Cell { x: 4, y: 6 }) {
    expect not tile.style.underline
    if game.drive.afloat[0].covers(cell) {
      expect not tile.has_number() and not tile.text.contains("▼")
    }
  }

  session.send_keys("kht")
  again = render(edit session, edit game)
  expect again.text().contains("It creaks under 1 log,")
  shown = tiles_on(again, Cell { x: 3, y: 5 })
  expect shown.get(Cell { x: 4, y: 2 }) is some(tile) and tile.style.underline
}

test "a tested log loses its number when it's freed, even if it's caught a row later" {
  var app = App.new(129, :ice_jams), session = ui.Session.new((80, 24))
  app.resume()
  for _ in 0..3 { app.start_next_round() }
  _ = text_after(edit session, edit app, "jjjjjjlllkl hjhhh", ticks: 50)
  expect squeezed(text_after(edit session, edit app, "lllkklllkkkt")).contains("Tests left 2")
  [id] = app.game.tested else panic("one log was tested")

  _ = text_after(edit session, edit app, "jjjhjj kkhh", ticks: 65)
  shown = tiles_on(render_app(edit session, edit app), app.game.driver.spot.cell)
  expect not shown.any((_, tile) => tile.has_number())

  drive = copy app.game.drive
  caught = drive.afloat.first_where(log => log.id == id) else panic("it's still afloat")
  hops = bot.route(drive.river, drive.afloat, app.game.driver, cell => caught.covers(cell))
  for hop in (hops else panic("it's within reach")) { app.game.hop(hop) }
  expect squeezed(text_after(edit session, edit app, "t")).contains("Tests left 1")
}
