// What the screen shows, and what each key does.
import extra/term_ui as ui
import ./drive { Drive }
import ./grid { Cell }
import ./scene { Camera }

const tick = 100ms

// This runs again after every key or timer, so it changes the state only inside a handler.
pub fn show(edit drive: Drive) {
  if ui.every("tick", tick) { drive.tick() }
  if ui.is_pressed(:char('q')) { ui.quit() }

  ui.canvas((edit frame) => {
    camera = Camera.new(frame, drive.river, Cell { x: 18, y: 52 })
    scene.draw_river(edit frame, camera, drive.river, 0)
    scene.draw_logs(edit frame, camera, drive.afloat)
  })
}
