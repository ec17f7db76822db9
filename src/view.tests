import ./bot
import ./drive { Drive }
import ./grid { Cell }
import ./helpers { biggest_piles_key, wait }
import ./mode { Mode }
import ./pictures { drive_in, game_in, two_rocks, with_run_out }
import ./tiles { tiles_on }
import ./screen/player { in_round, render, render_app, shows_timber, squeezed, text_after }

test "the river moves in real time, but not behind the instructions" {
  var app = App.new(1), session = ui.Session.new((80, 24))
  text = text_after(edit session, edit app, "", ticks: 10)
  expect text.contains("The ice is out") and text.contains("Enter drive on") and app.game.ticks == 0

  _ = text_after(edit session, edit app, "\r", ticks: 10)
  expect app.game.ticks == 10

  spot = app.game.driver.spot
  _ = text_after(edit session, edit app, "ph", ticks: 10)
  expect app.game.ticks == 10 and app.game.driver.spot == spot
}

test "a drive ends in a tally, and n starts the next river" {
  game = game_in(with_run_out("#============#\n#..AAAA......#", 1), 0, 0)
  var app = App { river_number: 4, game, is_paused: false }, session = ui.Session.new((80, 24))
  _ = text_after(edit session, edit app, "", ticks: 10)
  text = text_after(edit session, edit app, " ", ticks: 10)
  expect text.contains("Delivered               160 board feet") and text.contains("Every stick!")

  expect text_after(edit session, edit app, "n", ticks: 10).contains("Delivered 0 ft")
  expect app.river_number == 5 and app.game.drive.river == Game.generate(5).drive.river
}

test "z and x shove, and Space pries" {
  var game = game_in(two_rocks, 5, 8), session = ui.Session.new((80, 24))
  session.send_keys("zzx")
  _ = render(edit session, edit game)
  expect game.driver.spot.cell == Cell { x: 4, y: 8 }
  session.send_keys("k ")
  expect render(edit session, edit game).text().contains("Run for the bank!")
}

test "the gauges show the score, the rising water and the way to the jam" {
  var game = game_in(two_rocks, 0, 14), session = ui.Session.new((80, 24))
  wait(edit game, 150)
  text = render(edit session, edit game).text()
  expect text.contains("Delivered 180 ft") and text.contains("Water ███░░░░░░░  Time 7:45")
  expect text.contains("Safe · ↑ ↓ ·")
  expect text.contains("JAM!") and text.contains("JAM of 5 logs 8 rows upstream ↑")

  wait(edit game, 350)
  expect render(edit session, edit game).text().contains("rows upstream ↑   FLOOD!")
}

test "Safe shows just the hops that land, and each way has an arrow key and a letter" {
  drive = drive_in(two_rocks)
  (direction, arrow, keys) = each(
    (Direction.left, "←", ["h", "\x1b[D"]),
    (Direction.up, "↑", ["k", "\x1b[A"]),
    (Direction.down, "↓", ["j", "\x1b[B"]),
    (Direction.right, "→", ["l", "\x1b[C"]),
  )

  var game = Game.new(drive, drive.afloat[each(0..7)].cell(each(0, 2))), hopped = copy game
  hopped.hop(direction)
  var session = ui.Session.new((80, 24))
  status = render(edit session, edit game).text()
  expect status.lines()[0].contains(arrow) == hopped.driver.can_act()

  session.send_keys(keys[each(0, 1)])
  _ = render(edit session, edit game)
  expect game.driver.spot == hopped.driver.spot
}

test "the tally and the score tell timber that's delivered from what's lost or left" {
  var game = game_in(two_rocks, 0, 0), session = ui.Session.new((80, 24))
  while not game.is_over() { game.tick() }

  // F and G reach the mill, the flood takes C, D and E, and A and B stay on their rocks.
  text = render(edit session, edit game).text()
  expect text.contains("Delivered               180 board feet")
  expect text.contains("Lost to floods          430 board feet")
  expect text.contains("Left on the river       250 board feet")
  expect wording.parting_score(App { river_number: 1, game, is_paused: false })
    == "River 1: you delivered 180 of 860 board feet."
}

test "i switches between the drive and the ice jams, but only before play has begun" {
  var app = App.new(7), session = ui.Session.new((80, 24))
  expect text_after(edit session, edit app, "i", ticks: 10).contains("Ice Jams: river 7")
  expect text_after(edit session, edit app, "i", ticks: 10).contains("Spring Log Drive: river 7")
  expect app.game.drive.afloat == Game.generate(7).drive.afloat

  // Not even a tick goes by before this pause.
  text = text_after(edit session, edit app, "i\rpi", ticks: 10)
  expect text.contains("Ice Jams: river 7") and not text.contains("i the drive")
  expect app.game.drive.afloat == App.new(7, :ice_jams).game.drive.afloat
}

test "both sets of instructions show every line whole, from 60 by 20 up" {
  (mode, keys) = each(
    (Mode.drive, "Enter drive on i ice jams p pause q quit"),
    (Mode.ice_jams, "Enter start i the drive p pause q quit"),
  )

  var app = App.new(7, mode), session = ui.Session.new((each(60, 61, 72, 80, 160), each(20, 24)))
  text = render_app(edit session, edit app).text()
  expect squeezed(text).contains(keys)
  for line in wording.instructions(app).lines() { expect text.contains(line) }
}

// Whether every log is downstream of the last rock or bar.
fn is_past_the_rocks(game: Game) -> Bool {
  last = game.drive.river.rows.find_last_where(row => row.cells.any(cell => cell is :rock | :sand))
    else panic("a river has a rock or a bar")
  game.drive.afloat.all(log => log.y > last)
}

test "f finishes a cleared round at once, and holding it down skips no panel" {
  var app = in_round(1), session = ui.Session.new(each((60, 20), (80, 24)))
  bot.pry_keys_until(edit app.game, game => is_past_the_rocks(game) and game.notice() is none)
  offer = "Running clear, with {app.game.drive.afloat.size} logs to go. Press f to skip ahead."
  expect squeezed(text_after(edit session, edit app, "")).contains(offer)

  panel = squeezed(text_after(edit session, edit app, "fff"))
  expect panel.contains("Round 1 of 5 is over") and shows_timber(panel, "1,660", "0")
  expect not panel.contains("Press f")
  expect squeezed(text_after(edit session, edit app, "fff", ticks: 10)) == panel

  expect squeezed(text_after(edit session, edit app, "\r")).contains("Round 2 of 5 Tests left 3")
  expect app.game.drive.afloat == Game.ice_jam(7, 1).drive.afloat
  expect wording.parting_score(app)
    == "River 7, ice jams: you delivered 1,660 of 14,620 board feet."
}

test "f delivers what a flood has left, and none of what it took" {
  var app = in_round(1), session = ui.Session.new((80, 24))
  wait(edit app.game, 750)
  expect app.game.drive.lost == 1140 and app.game.drive.afloat.size == 2

  bot.pry_keys_until(edit app.game, is_past_the_rocks)
  expect not app.game.is_over() and app.game.seconds_left() > 60
  expect shows_timber(squeezed(text_after(edit session, edit app, "f")), "520", "1,140")
}

test "f stops where the timber would have jammed again, and play goes on from there" {
  var app = App.new(2), session = ui.Session.new((80, 24))
  app.resume()
  wait(edit app.game, 430)
  before = text_after(edit session, edit app, "jj ", ticks: 20)
  expect before.contains("Time 7:15") and before.contains("It's rolling!")

  row = app.game.driver.spot.cell.y
  var waited = copy app.game
  while waited.drive.is_clear() { waited.tick() }
  text = squeezed(text_after(edit session, edit app, "f"))
  expect not text.contains("tally") and text.contains("Delivered 0 ft")
  expect text.contains("Time 7:02") and text.contains("JAM of 3 logs here")
  expect app.game.driver.spot.cell.y > row + 6 and app.game.drive.afloat == waited.drive.afloat
  expect app.game.driver.can_act() and app.game.driver.dunkings == 0
  expect squeezed(text_after(edit session, edit app, "f")).contains("There's still work to do.")
}

test "f delivers no timber that's too far from the mill for the time that's left" {
  var app = in_round(1), session = ui.Session.new((80, 24))
  wait(edit app.game, 750)
  [short, pine] = app.game.drive.afloat.sorted_by(log => log.length) else panic("two are stranded")
  bot.pry_and_run(edit app.game, short)
  while not pine.covers(app.game.driver.spot.cell) {
    bot.go(edit app.game, cell => pine.covers(cell))
  }

  while app.game.seconds_left() > 5 { app.game.tick() }
  _ = text_after(edit session, edit app, " ", ticks: 15)
  expect app.game.drive.is_clear()

  (keys, ticks) = each(("", 35), ("f", 0))
  panel = squeezed(text_after(edit session, edit app, keys, ticks))
  expect shows_timber(panel, "160", "1,140", left: "360")
}

test "f brings in a cleared round from a log that's about to throw the driver" {
  var app = in_round(1), session = ui.Session.new((60, 20))
  while not is_past_the_rocks(app.game) {
    logs = copy app.game.drive.afloat
    if pile.piles(app.game.drive.river, logs).first() is some(found) {
      app.game = Game.new(app.game.drive, logs[found.key_logs(logs)[0]].cell(1))
      app.game.pry()
    }

    app.game.tick()
  }

  last = app.game.drive.afloat.min_by(log => log.y) else panic("logs are still afloat")
  app.game = Game.new(app.game.drive, last.cell(1))
  expect text_after(edit session, edit app, "", ticks: 14).contains("It's rolling! Hop! █░")

  expect shows_timber(squeezed(text_after(edit session, edit app, "f")), "1,660", "0")
  expect app.game.driver.dunkings == 0
}

test "f keeps a driver on a rolling log dry, and works for one who's just been thrown" {
  var app = in_round(5), session = ui.Session.new((80, 24))
  bot.pry_keys_until(edit app.game, is_past_the_rocks)
  running = app.game.drive.afloat.filter(log => log.is_running())
  last = running.min_by(log => log.y) else panic("a log is still running")
  app.game = Game.new(app.game.drive, last.cell(1))

  (ticks, warning, dunkings) = each((15, "It's rolling! Hop!", 0), (16, "rolls you under!", 1))
  wait(edit app.game, ticks)
  expect squeezed(text_after(edit session, edit app, "")).contains(warning)

  text = squeezed(text_after(edit session, edit app, "ff", ticks: 10))
  expect text.contains("Round 5 {app.game.drive.cut.with_commas()} 0 0 0")
  expect text.contains("Dunkings {dunkings}") and not text.contains("It's rolling!")
}

test "f does nothing behind the instructions, or once the time is up" {
  game = game_in(with_run_out("#============#\n#..AAAA......#", 900), 0, 0, :ice_jams)
  var app = App { river_number: 1, game, is_paused: false }, session = ui.Session.new((80, 24))
  expect text_after(edit session, edit app, "pf", ticks: 10).contains("Enter go on")
  expect app.game.drive.is_clear() and app.game.drive.delivered == 0

  _ = text_after(edit session, edit app, "\r", ticks: 10)
  while not app.game.is_over() { app.game.tick() }
  expect squeezed(text_after(edit session, edit app, "f")).contains("Round 1 0 0 160 0")
}

// On an 80 by 24 screen.
const news_row = 22

fn news_on(take game: Game) -> Text {
  var session = ui.Session.new((80, 24))
  squeezed(render(edit session, edit game).text().lines()[news_row])
}

// Every other line of the screen, the lights, and the next second's play are as without f.
fn expect_f_only_says_there_is_work(game: Game) {
  var pressed = copy game, left_alone = copy game, session = ui.Session.new((80, 24))
  before = render(edit session, edit left_alone)
  session.send_keys("f")
  after = render(edit session, edit pressed)
  text = before.text()
  for row, line in after.text().lines() {
    expect line.trim()
      == if row == news_row { "There's still work to do." } else { text.lines()[row].trim() }
  }

  expect tiles_on(after, game.driver.spot.cell) == tiles_on(before, game.driver.spot.cell)
  for _ in 0..10 {
    pressed.tick()
    left_alone.tick()
  }

  expect pressed.drive.afloat == left_alone.drive.afloat and pressed.driver == left_alone.driver
}

test "f only says there's work to do, from a round's start until its key has let go" {
  opening = Game.ice_jam(7, 0)
  expect_f_only_says_there_is_work(opening)

  key = biggest_piles_key(opening.drive) else panic("a round opens with a jam")
  var game = Game.new(opening.drive, key.cell(1))
  game.pry()
  for _ in 0..15 {
    expect_f_only_says_there_is_work(game)
    game.tick()
  }
}

test "f only says there's work to do with one stranded log, and works as soon as that's off" {
  picture = with_run_out("#============#\n#AAA.........#\n##...........#")
  var game = game_in(picture, 0, 1, each(Mode.all))
  expect_f_only_says_there_is_work(game)

  var session = ui.Session.new((80, 24))
  session.send_keys("fxf")
  text = render(edit session, edit game).text()
  expect text.contains("Every stick!") and not text.contains("still work")
}

test "f only says there's work to do while timber is stacked" {
  var game = Game.new(Drive.generate(1), Cell { x: 0, y: 0 })
  wait(edit game, each(0, 50))
  expect news_on(game) == "The drive is running clear, with 90 logs to go."
  expect_f_only_says_there_is_work(game)
}

test "f neither puts out a test's lights nor keeps them on" {
  var game = game_in(two_rocks, 5, 6)
  game.test_strain()
  expect_f_only_says_there_is_work(game)
  for _ in 0..50 {
    game.skip_ahead()
    expect lit_logs(game) == [2, 3, 4]
    game.tick()
  }

  expect lit_logs(game) == []
}

test "the offer to skip waits for other news, but f doesn't" {
  picture = with_run_out("#============#\n#BBB.........#\n#AAA.........#\n##...........#", 60)
  var game = game_in(picture, 1, 2, each(Mode.all))
  game.pry()
  game.hop(:left)
  wait(edit game, 15)
  expect news_on(game) == "She hauls! 2 logs let go at once."

  var hasty = copy game
  hasty.skip_ahead()
  expect hasty.drive.delivered == 180

  wait(edit game, 50)
  expect news_on(game) == "Running clear, with 2 logs to go. Press f to skip ahead."
}
