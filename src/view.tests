// The keys, the gauges, the instructions and the drive's tally. The screen's other rules each have
// a file in screen/.
import ./grid { Cell }
import ./helpers { wait }
import ./mode { Mode }
import ./pictures { drive_in, game_in, two_rocks, with_run_out }
import ./screen/player {
  in_round, lit_on, news_row, render, render_app, shows_timber, squeezed, text_after,
}

test "the river moves in real time, but not behind the instructions" {
  var app = App.new(1), session = ui.Session.new((80, 24))
  text = text_after(edit session, edit app, "", ticks: 10)
  expect text.contains("The ice is out") and text.contains("Enter drive on") and app.game.ticks == 0

  _ = text_after(edit session, edit app, "\r", ticks: 10)
  expect app.game.ticks == 10

  spot = app.game.driver.spot
  _ = text_after(edit session, edit app, "ph", ticks: 10)
  expect app.game.ticks == 10 and app.game.driver.spot == spot
}

test "? and Esc pause too, and Space goes back to play without prying" {
  var app = in_round(1), session = ui.Session.new((80, 24))
  session.send_keys("jjjjjjjlllk")
  session.send_event(:key(each(Key.char('?'), Key.escape), :plain))
  paused = text_after(edit session, edit app, "", ticks: 20)
  expect paused.contains("Read the pile.") and paused.contains("Enter go on")
  expect paused.contains("Time 3:00") and app.game.ticks == 0

  text = text_after(edit session, edit app, " ", ticks: 10)
  expect text.contains("Time 2:59") and not text.contains("Enter go on")
  expect text.lines()[news_row].trim() == "JAM of 10 logs here" and not text.contains("stuck")
  expect app.game.drive.afloat.all(log => log.motion is :floating)
}

test "a drive ends in a tally, and n starts the next river" {
  game = game_in(with_run_out("#============#\n#..AAAA......#", 1), 0, 0)
  var app = App { river_number: 4, game, is_paused: false }, session = ui.Session.new((80, 24))
  _ = text_after(edit session, edit app, "", ticks: 10)
  text = text_after(edit session, edit app, " ", ticks: 10)
  expect text.contains("Delivered               160 board feet") and text.contains("Every stick!")

  expect text_after(edit session, edit app, "n", ticks: 10).contains("Delivered 0 ft")
  expect app.river_number == 5 and app.game.drive.river == Game.generate(5).drive.river
}

test "z and x shove, and Space pries" {
  var game = game_in(two_rocks, 5, 8), session = ui.Session.new((80, 24))
  session.send_keys("zzx")
  _ = render(edit session, edit game)
  expect game.driver.spot.cell == Cell { x: 4, y: 8 }
  session.send_keys("k ")
  expect render(edit session, edit game).text().contains("Run for the bank!")
}

test "on the bank, t and Space ask for a log, z finds none, and no test is spent" {
  (key, news) = each(
    ("t", "Get onto a log first."),
    (" ", "Get onto a log first."),
    ("z", "There's no log within your pole's reach on that side."),
  )

  var app = in_round(1), session = ui.Session.new((80, 24))
  text = text_after(edit session, edit app, key)
  expect text.lines()[news_row].trim() == news and text.contains("Tests left 3")
}

test "the gauges show the score, the rising water and the way to the jam" {
  var game = game_in(two_rocks, 0, 14), session = ui.Session.new((80, 24))
  wait(edit game, 150)
  text = render(edit session, edit game).text()
  expect text.contains("Delivered 180 ft") and text.contains("Water ███░░░░░░░  Time 7:45")
  expect text.contains("Safe · ↑ ↓ ·")
  expect text.contains("JAM!") and text.contains("JAM of 5 logs 8 rows upstream ↑")

  wait(edit game, 350)
  expect render(edit session, edit game).text().contains("rows upstream ↑   FLOOD!")
}

test "the logs that a flood leaves stranded are snags on the map, and no jam" {
  var app = in_round(1), session = ui.Session.new((80, 24))
  wait(edit app.game, 760)
  text = text_after(edit session, edit app, "")
  expect text.lines()[news_row].trim() == "A log is aground here"
  expect text.count("snag") == 2 and not text.contains("JAM!")
}

test "Safe shows just the hops that land, and each way has an arrow key and a letter" {
  drive = drive_in(two_rocks)
  (direction, arrow, keys) = each(
    (Direction.left, "←", ["h", "\x1b[D"]),
    (Direction.up, "↑", ["k", "\x1b[A"]),
    (Direction.down, "↓", ["j", "\x1b[B"]),
    (Direction.right, "→", ["l", "\x1b[C"]),
  )

  var game = Game.new(drive, drive.afloat[each(0..7)].cell(each(0, 2))), hopped = copy game
  hopped.hop(direction)
  var session = ui.Session.new((80, 24))
  status = render(edit session, edit game).text()
  expect status.lines()[0].contains(arrow) == hopped.driver.can_act()

  session.send_keys(keys[each(0, 1)])
  _ = render(edit session, edit game)
  expect game.driver.spot == hopped.driver.spot
}

test "the tally and the score tell timber that's delivered from what's lost or left" {
  var game = game_in(two_rocks, 0, 0), session = ui.Session.new((80, 24))
  while not game.is_over() { game.tick() }

  // F and G reach the mill, the flood takes C, D and E, and A and B stay on their rocks.
  text = render(edit session, edit game).text()
  expect text.contains("Delivered               180 board feet")
  expect text.contains("Lost to floods          430 board feet")
  expect text.contains("Left on the river       250 board feet")
  expect wording.parting_score(App { river_number: 1, game, is_paused: false })
    == "River 1: you delivered 180 of 860 board feet."
}

test "the last river, left alone, is a thin year, and the next is river 0" {
  var app = App.new(4_294_967_295), session = ui.Session.new((80, 24))
  _ = text_after(edit session, edit app, "\r")
  wait(edit app.game, 8 * 60 * ticks_per_second)
  tally = squeezed(text_after(edit session, edit app, ""))
  expect shows_timber(tally, "1,180", "12,170", left: "770") and tally.contains("Dunkings 0")
  expect tally.contains("A thin year. The boss has little to say to you.")

  _ = text_after(edit session, edit app, "nq")
  expect session.has_quit()
  expect wording.parting_score(app) == "River 0: you delivered 0 of 14,120 board feet."
}

test "i switches between the drive and the ice jams, but only before play has begun" {
  var app = App.new(7), session = ui.Session.new((80, 24))
  expect text_after(edit session, edit app, "i", ticks: 10).contains("Ice Jams: river 7")
  expect text_after(edit session, edit app, "i", ticks: 10).contains("Spring Log Drive: river 7")
  expect app.game.drive.afloat == Game.generate(7).drive.afloat

  // Not even a tick goes by before this pause.
  text = text_after(edit session, edit app, "i\rpi", ticks: 10)
  expect text.contains("Ice Jams: river 7") and not text.contains("i the drive")
  expect app.game.drive.afloat == App.new(7, :ice_jams).game.drive.afloat
}

test "both sets of instructions show every line whole, from 60 by 20 up" {
  (mode, keys) = each(
    (Mode.drive, "Enter drive on i ice jams p pause q quit"),
    (Mode.ice_jams, "Enter start i the drive p pause q quit"),
  )

  var app = App.new(7, mode), session = ui.Session.new((each(60, 61, 72, 80, 160), each(20, 24)))
  text = render_app(edit session, edit app).text()
  expect squeezed(text).contains(keys)
  for line in wording.instructions(app).lines() { expect text.contains(line) }
}

test "README.md's first jam goes as it says" {
  var app = App.new(7, :ice_jams), session = ui.Session.new((80, 24))

  // The player takes a while to read each step.
  opening = text_after(edit session, edit app, "\r", ticks: each(0, 300))
  expect opening.contains("JAM of 10 logs 8 rows downstream ↓")

  tested = text_after(edit session, edit app, "jjjjjjjlllljt", ticks: 20)
  expect tested.contains("It sings under 5 logs. This is the key log! Pry it with Space.")
  expect tested.contains("@/▼▼▼▼ 5") and lit_on(app.game).size == 5

  pried = text_after(edit session, edit app, " khhhh", ticks: 14)
  expect pried.contains("It's giving way! Run for the bank!")
  expect text_after(edit session, edit app, "", ticks: 1)
    .contains("She hauls! 5 logs let go at once.")
  expect text_after(edit session, edit app, "", ticks: 50).contains("JAM of 5 logs here")
  place = app.game.driver.spot.cell
  expect app.game.drive.river.terrain(place.x, place.y) == :bank and app.game.driver.dunkings == 0
}
