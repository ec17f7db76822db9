// What f does and says, on a clear river and on one that has work to do.
import extra/term_ui as ui
import ../app { App }
import ../bot
import ../drive { Drive }
import ../game { Game }
import ../grid { Cell }
import ../helpers { biggest_piles_key, wait }
import ../mode { Mode }
import ../pictures { game_in, two_rocks, with_run_out }
import ../pile
import ../tiles { tiles_on }
import ../wording
import ./player { in_round, lit_on, news_row, render, shows_timber, squeezed, text_after }

fn news_on(take game: Game) -> Text {
  var session = ui.Session.new((80, 24))
  squeezed(render(edit session, edit game).text().lines()[news_row])
}

// Whether every log is downstream of the last rock or bar.
fn is_past_the_rocks(game: Game) -> Bool {
  last = game.drive.river.rows.find_last_where(row => row.cells.any(cell => cell is :rock | :sand))
    else panic("a river has a rock or a bar")
  game.drive.afloat.all(log => log.y > last)
}

// Every other line of the screen, the lights, and the next second's play are as without f.
fn expect_f_only_says_there_is_work(game: Game) {
  var pressed = copy game, left_alone = copy game, session = ui.Session.new((80, 24))
  before = render(edit session, edit left_alone)
  session.send_keys("f")
  after = render(edit session, edit pressed)
  text = before.text()
  for row, line in after.text().lines() {
    expect line.trim()
      == if row == news_row { "There's still work to do." } else { text.lines()[row].trim() }
  }

  expect tiles_on(after, game.driver.spot.cell) == tiles_on(before, game.driver.spot.cell)
  for _ in 0..10 {
    pressed.tick()
    left_alone.tick()
  }

  expect pressed.drive.afloat == left_alone.drive.afloat and pressed.driver == left_alone.driver
}

test "f skips to a cleared round's panel, and holding it down skips no panel" {
  var app = in_round(1), session = ui.Session.new(each((60, 20), (80, 24)))
  bot.pry_keys_until(edit app.game, game => is_past_the_rocks(game) and game.notice() is none)
  offer = "Running clear, with {app.game.drive.afloat.size} logs to go. Press f to skip ahead."
  expect squeezed(text_after(edit session, edit app, "")).contains(offer)

  panel = squeezed(text_after(edit session, edit app, "fff"))
  expect panel.contains("Round 1 of 5 is over") and shows_timber(panel, "1,660", "0")
  expect not panel.contains("Press f")
  expect squeezed(text_after(edit session, edit app, "fff", ticks: 10)) == panel

  expect squeezed(text_after(edit session, edit app, "\r")).contains("Round 2 of 5 Tests left 3")
  expect app.game.drive.afloat == Game.ice_jam(7, 1).drive.afloat
  expect wording.parting_score(app)
    == "River 7, ice jams: you delivered 1,660 of 14,620 board feet."
}

test "after a flood, f skips to a panel that counts what it took as lost" {
  var app = in_round(1), session = ui.Session.new((80, 24))
  wait(edit app.game, 750)
  expect app.game.drive.lost == 1140 and app.game.drive.afloat.size == 2

  bot.pry_keys_until(edit app.game, is_past_the_rocks)
  expect not app.game.is_over() and app.game.seconds_left() > 60
  expect shows_timber(squeezed(text_after(edit session, edit app, "f")), "520", "1,140")
}

test "f stops where the timber jams again, and play goes on from there" {
  var app = App.new(2), session = ui.Session.new((80, 24))
  app.resume()
  wait(edit app.game, 430)
  before = text_after(edit session, edit app, "jj ", ticks: 20)
  expect before.contains("Time 7:15") and before.contains("It's rolling!")

  row = app.game.driver.spot.cell.y
  var waited = copy app.game
  while waited.drive.is_clear() { waited.tick() }
  text = squeezed(text_after(edit session, edit app, "f"))
  expect not text.contains("tally") and text.contains("Delivered 0 ft")
  expect text.contains("Time 7:02") and text.contains("JAM of 3 logs here")
  expect app.game.driver.spot.cell.y > row + 6 and app.game.drive.afloat == waited.drive.afloat
  expect app.game.driver.can_act() and app.game.driver.dunkings == 0
  expect squeezed(text_after(edit session, edit app, "f")).contains("There's still work to do.")
}

test "f stops when the time is up, and timber that's short of the mill is left" {
  var app = in_round(1), session = ui.Session.new((80, 24))
  wait(edit app.game, 750)
  [short, pine] = app.game.drive.afloat.sorted_by(log => log.length) else panic("two are stranded")
  bot.pry_and_run(edit app.game, short)
  while not pine.covers(app.game.driver.spot.cell) {
    bot.go(edit app.game, cell => pine.covers(cell))
  }

  while app.game.seconds_left() > 5 { app.game.tick() }
  _ = text_after(edit session, edit app, " ", ticks: 15)
  expect app.game.drive.is_clear()

  (keys, ticks) = each(("", 35), ("f", 0))
  panel = squeezed(text_after(edit session, edit app, keys, ticks))
  expect shows_timber(panel, "160", "1,140", left: "360")
}

test "f skips ahead from a log that's about to throw the driver" {
  var app = in_round(1), session = ui.Session.new((60, 20))
  while not is_past_the_rocks(app.game) {
    logs = copy app.game.drive.afloat
    if pile.piles(app.game.drive.river, logs).first() is some(found) {
      app.game = Game.new(app.game.drive, logs[found.key_logs(logs)[0]].cell(1))
      app.game.pry()
    }

    app.game.tick()
  }

  last = app.game.drive.afloat.min_by(log => log.y) else panic("logs are still afloat")
  app.game = Game.new(app.game.drive, last.cell(1))
  expect text_after(edit session, edit app, "", ticks: 14).contains("It's rolling! Hop! █░")

  expect shows_timber(squeezed(text_after(edit session, edit app, "f")), "1,660", "0")
  expect app.game.driver.dunkings == 0
}

test "f keeps a driver on a rolling log dry, and works for one who's just been thrown" {
  var app = in_round(5), session = ui.Session.new((80, 24))
  bot.pry_keys_until(edit app.game, is_past_the_rocks)
  running = app.game.drive.afloat.filter(log => log.is_running())
  last = running.min_by(log => log.y) else panic("a log is still running")
  app.game = Game.new(app.game.drive, last.cell(1))

  (ticks, warning, dunkings) = each((15, "It's rolling! Hop!", 0), (16, "rolls you under!", 1))
  wait(edit app.game, ticks)
  expect squeezed(text_after(edit session, edit app, "")).contains(warning)

  text = squeezed(text_after(edit session, edit app, "ff", ticks: 10))
  expect text.contains("Round 5 {app.game.drive.cut.with_commas()} 0 0 0")
  expect text.contains("Dunkings {dunkings}") and not text.contains("It's rolling!")
}

test "f does nothing behind the instructions, or once the time is up" {
  game = game_in(with_run_out("#============#\n#..AAAA......#", 900), 0, 0, :ice_jams)
  var app = App { river_number: 1, game, is_paused: false }, session = ui.Session.new((80, 24))
  expect text_after(edit session, edit app, "pf", ticks: 10).contains("Enter go on")
  expect app.game.drive.is_clear() and app.game.drive.delivered == 0

  _ = text_after(edit session, edit app, "\r", ticks: 10)
  while not app.game.is_over() { app.game.tick() }
  expect squeezed(text_after(edit session, edit app, "f")).contains("Round 1 0 0 160 0")
}

test "f only says there's work to do, from a round's start until its key has let go" {
  opening = Game.ice_jam(7, 0)
  expect_f_only_says_there_is_work(opening)

  key = biggest_piles_key(opening.drive) else panic("a round opens with a jam")
  var game = Game.new(opening.drive, key.cell(1))
  game.pry()
  for _ in 0..15 {
    expect_f_only_says_there_is_work(game)
    game.tick()
  }
}

test "f only says there's work to do with one stranded log, and works as soon as that's off" {
  picture = with_run_out("#============#\n#AAA.........#\n##...........#")
  var game = game_in(picture, 0, 1, each(Mode.all))
  expect_f_only_says_there_is_work(game)

  var session = ui.Session.new((80, 24))
  session.send_keys("fxf")
  text = render(edit session, edit game).text()
  expect text.contains("Every stick!") and not text.contains("still work")
}

test "f only says there's work to do while timber is stacked" {
  var game = Game.new(Drive.generate(1), Cell { x: 0, y: 0 })
  wait(edit game, each(0, 50))
  expect news_on(game) == "The drive is running clear, with 90 logs to go."
  expect_f_only_says_there_is_work(game)
}

test "f neither puts out a test's lights nor keeps them on" {
  var game = game_in(two_rocks, 5, 6)
  game.test_strain()
  expect_f_only_says_there_is_work(game)
  for _ in 0..50 {
    game.skip_ahead()
    expect lit_on(game) == [2, 3, 4]
    game.tick()
  }

  expect lit_on(game) == []
}

test "the offer to skip waits for other news, but f doesn't" {
  picture = with_run_out("#============#\n#BBB.........#\n#AAA.........#\n##...........#", 60)
  var game = game_in(picture, 1, 2, each(Mode.all))
  game.pry()
  game.hop(:left)
  wait(edit game, 15)
  expect news_on(game) == "She hauls! 2 logs let go at once."

  var hasty = copy game
  hasty.skip_ahead()
  expect hasty.drive.delivered == 180

  wait(edit game, 50)
  expect news_on(game) == "Running clear, with 2 logs to go. Press f to skip ahead."
}
