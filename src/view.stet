// What the screen shows, and what each key does.
import colors { ColorSupport }
import extra/term_ui as ui
import extra/tui { Frame, Key, Style }
import ./app { App }
import ./game { Game, ticks_per_second }
import ./gauges
import ./grid { Direction }
import ./pile { Pile }
import ./scene { Backwater, Camera }
import ./wording

pub table hop_keys(direction: Direction) -> [Key; 2] {
  :left  => [:left, :char('h')]
  :up    => [:up, :char('k')]
  :down  => [:down, :char('j')]
  :right => [:right, :char('l')]
}

// This runs again after every key or timer, so it changes the state only inside a handler.
pub fn show(edit app: App, palette: ColorSupport) {
  if not app.is_paused and not app.game.is_over() {
    play(edit app.game)
    if is_pause_pressed() { app.is_paused = true }
    if ui.is_pressed(:char('q')) { ui.quit() }
  }

  draw(app, palette)
  if app.game.is_over() {
    if app.to_come.is_empty() { tally(edit app) } else { round_panel(edit app) }
  } else if app.is_paused {
    instructions(edit app)
  }
}

fn is_pause_pressed() -> Bool {
  ui.is_pressed(:char('p')) or ui.is_pressed(:char('?')) or ui.is_pressed(:escape)
}

fn instructions(edit app: App) {
  ui.dialog("instructions", wording.instructions_title(app), width: :fixed(60), () => {
    ui.text(wording.instructions(app))
    if not app.has_begun and ui.is_pressed(:char('i')) { app.switch_mode() }
    if ui.is_pressed(:enter) or ui.is_pressed(:char(' ')) or is_pause_pressed() { app.resume() }

    if ui.is_pressed(:char('q')) { ui.quit() }
  })
}

fn round_panel(edit app: App) {
  ui.dialog("round", wording.round_panel_title(app), width: :fixed(56), () => {
    ui.text(wording.round_panel(app.game))
    if ui.is_pressed(:enter) { app.start_next_round() }
    if ui.is_pressed(:char('q')) { ui.quit() }
  })
}

// None of its keys is used in play, so one that's still held down can't dismiss it.
fn tally(edit app: App) {
  ui.dialog("tally", wording.tally_title(app), width: :fixed(56), () => {
    ui.text(wording.tally(app))
    if ui.is_pressed(:char('n')) { app.start_next_river() }
    if ui.is_pressed(:char('r')) { app.start_again() }
    if ui.is_pressed(:char('q')) { ui.quit() }
  })
}

fn play(edit game: Game) {
  if ui.every("tick", 1s / ticks_per_second) { game.tick() }
  for direction in Direction.all {
    for key in hop_keys(direction) {
      if ui.is_pressed(key) { game.hop(direction) }
    }
  }

  if ui.is_pressed(:char('z')) { game.shove(:left) }
  if ui.is_pressed(:char('x')) { game.shove(:right) }
  if ui.is_pressed(:char('t')) { game.test_strain() }
  if ui.is_pressed(:char(' ')) { game.pry() }
  if ui.is_pressed(:char('f')) { game.skip_ahead() }
}

fn draw(app: App, palette: ColorSupport) {
  game = app.game
  piles = pile.piles(game.drive.river, game.drive.afloat)
  ui.canvas(height: :fixed(1), (edit frame) => frame.put_row(0, 0, gauges.status(game)))
  if app.mode() is :ice_jams {
    ui.canvas(height: :fixed(1), (edit frame) => frame.put_row(0, 0, gauges.round_status(app)))
  }

  ui.row(height: :fill, () => {
    ui.canvas((edit frame) => draw_scene(edit frame, game, piles, palette))
    ui.canvas(
      width: :fixed(gauges.map_columns),
      (edit frame) => gauges.draw_map(edit frame, game, piles),
    )
  })

  news = gauges.news(game, piles)
  ui.canvas(height: :fixed(1), (edit frame) => frame.put_row(0, 0, [news.first]))
  ui.row(() => {
    if news.below is some(alarm) { ui.label(alarm.text, style: alarm.style) }
    ui.label(wording.key_line, style: Style { dim: true }, width: :fill)
  })
}

fn draw_scene(edit frame: Frame, game: Game, piles: [Pile], palette: ColorSupport) {
  river = game.drive.river
  logs = game.drive.afloat
  camera = Camera.new(frame, river, game.driver.spot.cell, palette)
  fronts = piles.filter(found => found.is_jam()).map(jam => gauges.front(game, jam))
  scene.draw_river(
    edit frame,
    camera,
    river,
    Backwater { level: game.drive.water, fronts },
    game.ticks,
  )
  scene.draw_logs(edit frame, camera, river, logs, game.ticks)

  lit = lit_logs(game)
  for at, log in logs {
    if lit.has(at) { scene.draw_lit(edit frame, camera, river, log) }
    if game.tested.has(log.id) {
      scene.draw_strain(edit frame, camera, river, logs, at, game.driver.spot.cell, lit.has(at))
    }
  }

  scene.draw_driver(edit frame, camera, game.driver.spot, game.ticks)
}

// The logs that press on the one that was just tested.
fn lit_logs(game: Game) -> List<Int> {
  logs = game.drive.afloat
  id = game.just_tested() else return []
  at = logs.find_where(log => log.id == id) else return []
  presses = pile.load(logs, at)
  List.filled_by(logs.size, other => other).filter(other => presses[other] and other != at)
}
