// What the screen shows, and what each key does.
import extra/term_ui as ui
import ./grid { Cell }
import ./river { River }
import ./scene { Camera }

pub fn show(river: River) {
  ui.canvas((edit frame) => {
    camera = Camera.new(frame, river, Cell { x: 18, y: 52 })
    scene.draw_river(edit frame, camera, river, 0)
  })

  if ui.is_pressed(:char('q')) { ui.quit() }
}
