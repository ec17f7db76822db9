// No flood comes without the screen saying so.
import random
import extra/term_ui as ui
import ../app { App }
import ../driver
import ../flood
import ../game { Game }
import ../helpers { held_logs, on_a_key_log, wait }
import ../jam
import ../wording
import ./player { in_round, news_row, shows_timber, squeezed, text_after }

test "FLOOD! shows once: on the news line, or below it when other news is there" {
  var app = in_round(1), session = ui.Session.new((80, 24))
  wait(edit app.game, 605)
  alone = text_after(edit session, edit app, "")
  expect alone.lines()[news_row].trim() == "JAM of 4 logs here   FLOOD! It's taking your logs."
  expect alone.lines()[news_row + 1].trim()
    == "Arrows hop   z x shove   t test strain   Space pry   p pause, help   q quit"

  beside = text_after(edit session, edit app, "f")
  expect beside.lines()[news_row].trim() == "There's still work to do."
  expect beside.lines()[news_row + 1].starts_with(" FLOOD! ")
  expect alone.count("FLOOD!") == 1 and beside.count("FLOOD!") == 1
}

test "FLOOD! shows beside other news, from a wrong pry until the water falls" {
  var app = in_round(1), session = ui.Session.new(each((60, 20), (80, 24)))
  expect not text_after(edit session, edit app, "jjjjjjjlllk", ticks: 300).contains("FLOOD!")
  _ = text_after(edit session, edit app, "", ticks: 10)

  pried = squeezed(text_after(edit session, edit app, " jhhh"))
  expect pried.contains("Wrong pry! That isn't the key.") and pried.contains("FLOOD!")
  hauled = text_after(edit session, edit app, "", ticks: 15)
  expect hauled.contains("She hauls! 4 logs let go at once.") and hauled.contains("FLOOD!")

  while app.game.drive.water == flood.crest { app.game.tick() }
  expect not squeezed(text_after(edit session, edit app, "")).contains("FLOOD!")
  while not app.game.is_over() { app.game.tick() }
  expect shows_timber(squeezed(text_after(edit session, edit app, "")), "770", "730", left: "160")
}

// The player presses keys at random, on a jam that's about to flood.
test "the screen says FLOOD! just while there is one, and hides no news for it" (seed: u16) {
  set_time_limit(120s)
  var rng = random.new(seed)
  var drive = if seed % 2 == 0 { on_a_key_log(seed).drive } else { jam.generate(seed, seed % 5) }
  while drive.water < flood.crest - 10 { _ = drive.tick() }
  held = held_logs(drive)
  game = Game.new(drive, held[rng.below(held.size)].cell(1))
  var app = App { river_number: 1, game, is_paused: false }

  (columns, rows) = [(60, 20), (80, 24), (160, 50)][rng.below(3)]
  var session = ui.Session.new((columns, rows))
  for _ in 0..150 {
    lost = app.game.drive.lost
    key = ["", "", "", "", "h", "j", "k", "l", "z", "x", "t", "f", " "][rng.below(13)]
    text = text_after(edit session, edit app, key, ticks: 1)
    expect text.contains("FLOOD!") == (app.game.drive.water == flood.crest)
    if app.game.drive.lost > lost { expect text.contains("FLOOD!") }

    news = text.lines()[rows - 2]
    if app.game.driver.can_act() and app.game.driver.balance < driver.full_balance {
      expect news.starts_with(" It's rolling! Hop!")
    } else if app.game.notice() is some(notice) and not app.game.is_over() {
      expect news.starts_with(" {wording.notice(notice)}".first_bytes(columns).trim_end())
    }
  }
}
