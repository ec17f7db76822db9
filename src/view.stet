// What the screen shows, and what each key does.
import extra/term_ui as ui
import extra/tui { Frame, Key }
import ./game { Game, ticks_per_second }
import ./grid { Direction }
import ./scene { Camera }
import ./wording

table hop_keys(direction: Direction) -> [Key; 2] {
  :left  => [:left, :char('h')]
  :up    => [:up, :char('k')]
  :down  => [:down, :char('j')]
  :right => [:right, :char('l')]
}

// This runs again after every key or timer, so it changes the state only inside a handler.
pub fn show(edit game: Game) {
  if ui.every("tick", 1s / ticks_per_second) { game.tick() }
  for direction in Direction.all {
    for key in hop_keys(direction) {
      if ui.is_pressed(key) { game.hop(direction) }
    }
  }

  if ui.is_pressed(:char('z')) { game.shove(:left) }
  if ui.is_pressed(:char('x')) { game.shove(:right) }
  if ui.is_pressed(:char('t')) { game.test_strain() }
  if ui.is_pressed(:char(' ')) { game.pry() }
  if ui.is_pressed(:char('q')) { ui.quit() }
  ui.canvas((edit frame) => draw_scene(edit frame, game))
  ui.label(if game.notice() is some(notice) { wording.notice(notice) } else { "" })
}

fn draw_scene(edit frame: Frame, game: Game) {
  logs = game.drive.afloat
  camera = Camera.new(frame, game.drive.river, game.driver.spot.cell)
  scene.draw_river(edit frame, camera, game.drive.river, game.ticks)
  scene.draw_logs(edit frame, camera, logs, game.ticks)
  for at, log in logs {
    is_just_tested =
      game.notice() is :tested(id, reading) and id == log.id and reading is not :loose
    if is_just_tested { scene.draw_load(edit frame, camera, logs, at) }
  }

  for at, log in logs {
    if game.tested.has(log.id) {
      scene.draw_strain(edit frame, camera, game.drive.river, logs, at, game.driver.spot.cell)
    }
  }

  scene.draw_driver(edit frame, camera, game.driver.spot, game.ticks)
}
