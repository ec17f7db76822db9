// The rounds of the ice jams: their gauges, their panels and their tally.
import extra/term_ui as ui
import ../app { App }
import ../bot
import ../game { Game }
import ../helpers { biggest_piles_key, wait }
import ../pictures { game_in, two_rocks }
import ../pile
import ../timber { board_feet }
import ../wording
import ./player { in_round, news_row, render_app, squeezed, text_after }

test "the ice jams show the round, the tests left and a stuck peavey, beside the other gauges" {
  var app = App.new(7, :ice_jams), session = ui.Session.new((80, 24))
  session.send_keys("\r")
  opening = squeezed(render_app(edit session, edit app).text())
  expect opening.contains("Delivered 0 ft Water ░░░░░░░░░░ Time 3:00 Safe")
  expect opening.contains("Round 1 of 5 Tests left 3") and opening.contains("JAM of 10 logs")

  app.game = game_in(two_rocks, 8, 6, :ice_jams)
  text = text_after(edit session, edit app, "t jll", ticks: 10)
  expect squeezed(text).contains("Tests left 2 Peavey stuck 7s") and text.contains("Wrong pry!")
  for seconds in reverse 1..7 {
    later = text_after(edit session, edit app, " ", ticks: 10)
    expect later.contains("Peavey stuck {seconds}s")
  }

  expect not text_after(edit session, edit app, "", ticks: 10).contains("Peavey stuck")
}

test "the news of a stuck peavey goes with the countdown" {
  var app = in_round(1), session = ui.Session.new((80, 24))
  _ = text_after(edit session, edit app, "jjjjjjjlllk jhhh", ticks: 76)
  stuck = text_after(edit session, edit app, " ", ticks: 2)
  expect stuck.contains("Peavey stuck 1s") and stuck.contains("Your peavey is stuck.")

  free = text_after(edit session, edit app, "", ticks: 4)
  expect not free.contains("stuck") and free.contains("JAM of 6 logs here")
}

test "news that comes after a stuck peavey's outlasts the countdown" {
  var app = in_round(1), session = ui.Session.new((80, 24))
  _ = text_after(edit session, edit app, "jjjjjjjlllk jhhh", ticks: 75)
  free = text_after(edit session, edit app, " f", ticks: 10)
  expect not free.contains("stuck") and free.lines()[news_row].trim() == "There's still work to do."

  later = text_after(edit session, edit app, "", ticks: 45)
  expect later.lines()[news_row].trim() == "JAM of 6 logs here"
}

test "a round's panel waits for Enter, and the next round starts afresh" {
  var app = App.new(7, :ice_jams), session = ui.Session.new(each((60, 20), (80, 24)))
  _ = text_after(edit session, edit app, "\r", ticks: 10)
  start = copy app.game.drive
  lesser = start.afloat.first_where(log => pile.is_lesser_wedge(start.river, start.afloat, log.id))
  bot.pry_and_run(edit app.game, lesser else panic("a jam has two wedges"))
  while not app.game.is_over() { app.game.tick() }

  drive = copy app.game.drive
  left = drive.afloat.sum(log => board_feet(log.length))
  text = squeezed(text_after(edit session, edit app, " nrp", ticks: 10))
  expect text.contains("Round 1 of 5 is over") and text.contains("Wrong pries 1")
  expect text.contains("Delivered {drive.delivered.with_commas()} board feet")
  expect text.contains("Lost to floods {drive.lost.with_commas()} board feet")
  expect text.contains("Left on the river {left.with_commas()} board feet")

  session.send_keys("\r\r")
  _ = render_app(edit session, edit app)
  game = app.game
  expect app.round_number() == 2 and game.drive.afloat == Game.ice_jam(7, 1).drive.afloat
  expect game.drive.water == 0 and game.tests_left == 3 and game.seconds_stuck() == 0
}

test "five cleared rounds end in a full tally, and n and r stay with the ice jams" {
  var app = App.new(7, :ice_jams), session = ui.Session.new((60, 20)), delivered = 0
  cuts = app.rounds().map(game => game.drive.afloat.sum(log => board_feet(log.length)))
  all_timber = cuts.sum().with_commas()
  expect wording.parting_score(app)
    == "River 7, ice jams: you delivered 0 of {all_timber} board feet."
  for cut in cuts {
    _ = text_after(edit session, edit app, "\r", ticks: 10)
    expect wording.parting_score(app).contains(" {delivered.with_commas()} of {all_timber} ")
    bot.clear_round(edit app.game)
    delivered += cut
    expect wording.parting_score(app).contains(" {delivered.with_commas()} of {all_timber} ")
  }

  text = squeezed(text_after(edit session, edit app, "\r", ticks: 10))
  for at, cut in cuts {
    expect text.contains("Round {at + 1} {cut.with_commas()} 0 0 0")
  }

  expect text.contains("Total {all_timber} 0 0 0") and text.contains("r this one again")

  (key, river_number) = each(("r", 7), ("n", 8))
  _ = text_after(edit session, edit app, key, ticks: 10)
  expect app.round_number() == 1 and app.round_count() == 5 and app.game.ticks == 10
  expect app.game.drive.afloat == Game.ice_jam(river_number, 0).drive.afloat
}

test "quitting partway through a round counts what it has delivered so far" {
  var app = App.new(7, :ice_jams)
  bot.clear_round(edit app.game)
  first = app.game.drive.cut
  app.start_next_round()
  key = biggest_piles_key(app.game.drive) else panic("a round opens with a jam")
  bot.pry_and_run(edit app.game, key)
  wait(edit app.game, 200)

  so_far = app.game.drive.delivered
  expect 0 < so_far < app.game.drive.cut
  expect wording.parting_score(app).contains(" {(first + so_far).with_commas()} of ")
}
