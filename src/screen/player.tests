// Types at the game and reads its screen, for tests. A Session runs the view with no terminal.
import colors { ColorSupport }
import extra/term_ui as ui
import extra/tui { Frame }
import ../app { App }
import ../game { Game }
import ../grid { Direction }
import ../tiles { tiles_on }
import ../view

// The first two scroll sideways, and from 115 columns on, a cell is three columns wide.
pub const screen_sizes: [(Int, Int)] = [
  (24, 12),
  (50, 20),
  (80, 24),
  (114, 24),
  (115, 24),
  (160, 50),
]

// On an 80 by 24 screen.
pub const news_row = 22

pub fn render_app(
  edit session: ui.Session,
  edit app: App,
  palette: ColorSupport = :ansi256,
) -> Frame {
  session.render((edit provider) => with ui.View = edit provider { view.show(edit app, palette) })
}

pub fn render(
  edit session: ui.Session,
  edit game: Game,
  palette: ColorSupport = :ansi256,
) -> Frame {
  var app = App { river_number: 1, game, is_paused: false }
  frame = render_app(edit session, edit app, palette)
  game = app.game
  frame
}

// Types some keys at once, lets any `ticks` go by, and returns the text on the screen.
pub fn text_after(edit session: ui.Session, edit app: App, keys: Str, ticks: Int = 0) -> Text {
  session.send_keys(keys)
  for _ in 0..ticks {
    _ = render_app(edit session, edit app)
    session.advance(100ms)
  }

  render_app(edit session, edit app).text()
}

// The same text, with each run of spaces and line breaks cut down to one space.
pub fn squeezed(text: Str) -> Text { text.words().list().join(" ") }

// The ways in which the screen shows wood within three cells of a driver who's dry.
pub fn ways_to_wood(edit session: ui.Session, edit game: Game) -> List<Direction> {
  from = game.driver.spot.cell
  shown = tiles_on(render(edit session, edit game), from)
  Direction.all.filter(
    direction => game.driver.can_act() and [1, 2, 3].any(distance => {
      shown.get(from.toward(direction, distance)) is some(tile) and tile.is_wood()
    })
  )
}

// The given round of river 7's ice jams, counting from 1.
pub fn in_round(number: Int) -> App {
  var app = App.new(7, :ice_jams)
  app.resume()
  for _ in 1..number { app.start_next_round() }
  app
}

pub fn shows_timber(text: Str, delivered: Str, lost: Str, left: Str = "0") -> Bool {
  text.contains("Delivered {delivered} board feet")
    and text.contains("Lost to floods {lost} board feet")
    and text.contains("Left on the river {left} board feet")
}

// The ids of the logs that are lit up on an 80 by 24 screen.
pub fn lit_on(take game: Game) -> List<Int> {
  var session = ui.Session.new((80, 24))
  shown = tiles_on(render(edit session, edit game), game.driver.spot.cell)
  game.drive.afloat
    .filter(log => shown.any((cell, tile) => log.covers(cell) and tile.style.underline))
    .map(log => log.id)
}
