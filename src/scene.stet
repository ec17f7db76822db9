// Draws the river from above. Everything has a shape as well as a color, so that the game can be
// played without color.
import colors { ColorSupport }
import extra/tui { Frame }
import ./driver { Spot }
import ./flood { Level, crest }
import ./grid { Cell }
import ./paint { Look, Paint }
import ./pile
import ./river { River, map_width }
import ./timber { Timber }

const rock_look = Look { color: :rock, background: :water }
const sand_look = Look { color: :sand_grain, background: :sand }
const snow_look = Look { color: :snow, background: :shore }

// Which part of the map a frame shows, and in what colors. `left` and `top` are the cell in its
// first corner.
pub data Camera { left: Int, top: Int, cell_width: Int, palette: ColorSupport }

// The rows of scenery that can be seen past the boom.
const mill_rows = 5

// Keeps `focus` a little above the middle, since the trouble is usually downstream.
pub fn Camera.new(frame: Frame, river: River, focus: Cell, palette: ColorSupport) -> Camera {
  cell_width = if frame.columns >= 3 * map_width { 3 } else { 2 }
  cells = frame.columns / cell_width
  spare = cells - map_width
  left = if spare >= 0 { -spare / 2 } else { (focus.x - cells / 2).clamp(0, -spare) }
  lowest_top = max(river.rows.size + mill_rows - frame.rows, 0)
  Camera { left, top: (focus.y - frame.rows * 9 / 20).clamp(0, lowest_top), cell_width, palette }
}

// A glyph has three characters, and a cell that's two columns wide leaves out the middle one.
fn Camera.put(self, edit frame: Frame, x: Int, y: Int, glyph: Str, look: Look) {
  var text = ""
  for at, char in glyph.char_list() {
    if at != 1 or @cell_width == 3 { text.push_char(char) }
  }

  @put_text(edit frame, x, y, text, look)
}

fn Camera.put_text(self, edit frame: Frame, x: Int, y: Int, text: Str, look: Look, inset: Int = 0) {
  frame.put((x - @left) * @cell_width + inset, y - @top, text, look.style(@palette))
}

// A fixed scatter from 0 to 99, for placing trees and ripples.
fn scatter(x: Int, y: Int) -> Int {
  mixed = (u32.wrap(x) *% 0x9e3779b1) ^ (u32.wrap(y) *% 0x85ebca6b)
  Int((((mixed ^ (mixed >> 15)) *% 0x2c1b3c6d) >> 12) % 100)
}

// The water that's backed up behind jams, which are caught at the rows in `fronts`.
pub data Backwater { level: Level, fronts: List<Int> }

// As the water rises, it spreads farther upstream, and a few cells over the banks. It's only ankle
// deep there, so it doesn't change where the driver can stand.
fn Backwater.covers(self, river: River, x: Int, y: Int) -> Bool {
  front = @fronts.filter(each => each >= y).min() else return false
  row = river.rows[y]
  inland = max(max(row.left - x, x - row.right), 0)
  (front - y) + 10 * inland + scatter(x, y) / 40 < 40 * @level / crest
}

const mill = [
  "     ▄▄█▄▄▄▄▄▄▄▄▄▄▄▄     ",
  "  ▄███████████████████▄  ",
  "   █ ▪ ▪ SAWMILL ▪ ▪ █ ≡≡",
  "   █▄▄▄▄▄▄▄▄▄▄▄▄▄▄▄▄▄█≡≡≡",
]

// `ticks` moves the ripples along.
pub fn draw_river(
  edit frame: Frame,
  camera: Camera,
  river: River,
  backwater: Backwater,
  ticks: Int,
) {
  for y in camera.top..camera.top + frame.rows {
    for x in camera.left..=camera.left + frame.columns / camera.cell_width {
      (glyph, look) = terrain_look(river, x, y, ticks)
      background: Paint = if not backwater.covers(river, x, y) {
        look.background
      } else {
        match river.terrain(x, y) {
          :bank => :flooded_bank
          :water | :stone | :rock => :deep_water
          :sand | :planks => look.background
        }
      }

      camera.put(edit frame, x, y, glyph, Look { ..look, background })
    }
  }

  x = river.rows[river.boom_row()].middle() - 12 / camera.cell_width
  for offset, line in mill {
    look = Look { color: :timberwork, background: :woods }
    camera.put_text(edit frame, x, river.boom_row() + 1 + offset, line, look)
  }
}

fn terrain_look(river: River, x: Int, y: Int, ticks: Int) -> (Str, Look) {
  if y > river.boom_row() { return woods_look(x, y) }
  match river.terrain(x, y) {
    :water => water_look(river, x, y, ticks)
    :stone => ("▗▄▖", Look { color: :stone, background: :water })
    :planks => ("╪╪╪", Look { color: :timberwork, background: :planks })
    :rock =>
      (rock_glyph(river.terrain(x - 1, y) is :rock, river.terrain(x + 1, y) is :rock), rock_look)
    :sand => ("░░░", sand_look)
    :bank => {
      row = river.rows[y]
      is_shore = x == row.shore(:left) or x == row.shore(:right)
      if is_shore { shore_look(x, y) } else { woods_look(x, y) }
    }
  }
}

table rock_glyph(has_rock_on_left: Bool, has_rock_on_right: Bool) -> Str {
  false | false => "▟█▙"
  false | true  => "▟██"
  true  | false => "██▙"
  true  | true  => "███"
}

fn water_look(river: River, x: Int, y: Int, ticks: Int) -> (Str, Look) {
  if river.terrain(x, y - 1) is :rock {
    glyph = if (ticks / 3 + x) % 2 == 0 { "≈≈~" } else { "~≈≈" }
    return (glyph, Look { color: :foam, background: :water })
  }

  glyph = match scatter(x, y - ticks / 4) {
    0..=3 => "~  "
    4..=6 => "  ~"
    else => "   "
  }

  (glyph, Look { color: :ripple, background: :water })
}

// The last of the snow lies along the water's edge.
fn shore_look(x: Int, y: Int) -> (Str, Look) {
  glyph = if scatter(x, y) < 50 { ":.." } else { "..:" }
  (glyph, snow_look)
}

fn woods_look(x: Int, y: Int) -> (Str, Look) {
  (glyph, color) = match scatter(x, y) {
    0..=17 => ("▲  ", Paint.dark_tree)
    18..=35 => ("  ▲", Paint.light_tree)
    36..=39 => (".  ", Paint.snow)
    else => ("   ", Paint.woods)
  }

  (glyph, Look { color, background: :woods })
}

pub fn draw_logs(edit frame: Frame, camera: Camera, river: River, logs: [Timber], ticks: Int) {
  for log in logs {
    var look = bark(log)
    if log.motion is :loosening(_, _) { look.reverse = ticks / 2 % 2 == 0 }
    if log.is_running() { look = Look { ..look, color: :white, bold: true } }
    is_rolling = log.is_running() and (ticks / 2 + log.id) % 2 == 0
    draw_log(edit frame, camera, river, log, look, is_rolling)
  }
}

// Neighbors mostly differ in shade, which helps to tell them apart in a pile.
fn bark(log: Timber) -> Look {
  if log.is_big_pine() { return Look { color: :pine_grain, background: :pine } }

  match log.id % 3 {
    0 => Look { color: :dark_grain, background: :dark_bark }
    1 => Look { color: :warm_grain, background: :warm_bark }
    else => Look { color: :pale_grain, background: :pale_bark }
  }
}

// A log is painted on exactly the cells that it covers, so any wood that shows can be stood on.
fn draw_log(
  edit frame: Frame,
  camera: Camera,
  river: River,
  log: Timber,
  look: Look,
  is_rolling: Bool,
) {
  (first, middle, last) = match log.lie {
    :across if is_rolling => ("(≈≈", "≈≈≈", "≈≈)")
    :along if is_rolling => ("╭─╮", "┊ ┊", "╰─╯")
    :across => ("(══", "═══", "══)")
    :along => ("╭─╮", "│ │", "╰─╯")
  }

  for offset in 0..log.length {
    cell = log.cell(offset)
    glyph = if offset == 0 { first } else if offset == log.length - 1 { last } else { middle }
    draw_wood(edit frame, camera, river, cell, glyph, look)
  }
}

// A run can leave a log on top of ground that then holds the next one. So that ground shows through
// in one column of the cell, where it won't cover the log's end.
fn draw_wood(edit frame: Frame, camera: Camera, river: River, cell: Cell, glyph: Str, look: Look) {
  camera.put(edit frame, cell.x, cell.y, glyph, look)
  (ground, ground_look) = match river.terrain(cell.x, cell.y) {
    :rock => ("█", rock_look)
    :sand => ("░", sand_look)
    :bank => (":", snow_look)
    :water | :stone | :planks => return
  }

  inset = if glyph.ends_with(")") { 0 } else { camera.cell_width - 1 }
  camera.put_text(edit frame, cell.x, cell.y, ground, ground_look, inset)
}

// Lights up a log that presses on the one that was just tested.
pub fn draw_lit(edit frame: Frame, camera: Camera, river: River, log: Timber) {
  lit = Look { color: :lit_grain, background: :lit_bark, underline: true }
  draw_log(edit frame, camera, river, log, lit, is_rolling: false)
}

table heat(strain: Int) -> Paint {
  0      => :no_strain
  1..=4  => :light_strain
  5..=14 => :heavy_strain
  else   => :great_strain
}

// Shows a tested log's strain as a number, with an arrow wherever it bears on ground or held wood.
pub fn draw_strain(
  edit frame: Frame,
  camera: Camera,
  river: River,
  logs: [Timber],
  at: Size,
  driver_cell: Cell,
  is_lit: Bool,
) {
  log = logs[at]
  if log.motion is not :floating { return }
  strain = pile.strain(logs, at)
  look = Look { color: :black, background: heat(strain), bold: true, underline: is_lit }
  draw_log(edit frame, camera, river, log, look, is_rolling: false)

  is_held = pile.held(river, logs)
  cells = List.filled_by(log.length, offset => log.cell(offset))
  bearings = cells.filter(cell => {
    below = cell.toward(:down, 1)
    is_on_wood = logs.find_where(other => other.covers(below)) is some(other) and is_held[other]
    cell.y == log.bottom() and (is_on_wood or river.terrain(below.x, below.y).stops_logs)
  })

  for cell in bearings { draw_wood(edit frame, camera, river, cell, "▼▼▼", look) }

  // The number keeps out from under the driver's feet, and off the ground and arrows if it can.
  cell = cells.min_by(cell => {
    (cell == driver_cell, river.terrain(cell.x, cell.y).stops_logs, bearings.has(cell))
  }) else panic("a log has cells")

  digits = if strain < 100 { "{strain}" } else { "++" }
  camera.put_text(edit frame, cell.x, cell.y, digits.pad_start(camera.cell_width), look)
}

pub fn draw_driver(edit frame: Frame, camera: Camera, spot: Spot, ticks: Int) {
  is_beat = ticks / 2 % 2 == 0
  dry = Look { color: :black, background: :white, bold: true }
  wet = Look { color: :black, background: :wet, bold: true }
  (glyph, look) = match spot.footing {
    :ground | :log(_, _) => ("@_/", dry)
    :swimming(_) => (if is_beat { "@~~" } else { "~~@" }, wet)
    :shivering(_) => (if is_beat { "@ ;" } else { "; @" }, wet)
  }

  camera.put(edit frame, spot.cell.x, spot.cell.y, glyph, look)
}
