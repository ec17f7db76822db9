// Draws the river from above. Everything has a shape as well as a color, so that the game can be
// played without color.
import extra/tui { Color, Frame, Style }
import ./driver { Spot }
import ./flood { Level, crest }
import ./grid { Cell }
import ./pile
import ./river { River, map_width }
import ./timber { Timber }

const water_blue = Color.numbered(24)
const ripple_blue = Color.numbered(74)
const deep_blue = Color.numbered(25)
const flooded_green = Color.numbered(30)
const foam_white = Color.numbered(195)
const forest_green = Color.numbered(22)

const rock_style = Style { color: :numbered(250), background: water_blue }
const sand_style = Style { color: :numbered(180), background: :numbered(186) }
const shore_style = Style { color: :numbered(255), background: :numbered(65) }

// Which part of the map a frame shows. `left` and `top` are the cell in its first corner.
pub data Camera { left: Int, top: Int, cell_width: Int }

// The rows of scenery that can be seen past the boom.
const mill_rows = 5

// Keeps `focus` a little above the middle, since the trouble is usually downstream.
pub fn Camera.new(frame: Frame, river: River, focus: Cell) -> Camera {
  cell_width = if frame.columns >= 3 * map_width { 3 } else { 2 }
  cells = frame.columns / cell_width
  spare = cells - map_width
  left = if spare >= 0 { -spare / 2 } else { (focus.x - cells / 2).clamp(0, -spare) }
  lowest_top = max(river.rows.size + mill_rows - frame.rows, 0)
  Camera { left, top: (focus.y - frame.rows * 9 / 20).clamp(0, lowest_top), cell_width }
}

// A glyph has three characters, and a cell that's two columns wide leaves out the middle one.
fn Camera.put(self, edit frame: Frame, x: Int, y: Int, glyph: Str, style: Style) {
  var text = ""
  for at, char in glyph.char_list() {
    if at != 1 or @cell_width == 3 { text.push_char(char) }
  }

  @put_text(edit frame, x, y, text, style)
}

fn Camera.put_text(
  self,
  edit frame: Frame,
  x: Int,
  y: Int,
  text: Str,
  style: Style,
  inset: Int = 0,
) {
  frame.put((x - @left) * @cell_width + inset, y - @top, text, style)
}

// A fixed scatter from 0 to 99, for placing trees and ripples.
fn scatter(x: Int, y: Int) -> Int {
  mixed = (u32.wrap(x) *% 0x9e3779b1) ^ (u32.wrap(y) *% 0x85ebca6b)
  Int((((mixed ^ (mixed >> 15)) *% 0x2c1b3c6d) >> 12) % 100)
}

// The water that's backed up behind jams, which are caught at the rows in `fronts`.
pub data Backwater { level: Level, fronts: List<Int> }

// As the water rises, it spreads farther upstream, and a few cells over the banks. It's only ankle
// deep there, so it doesn't change where the driver can stand.
fn Backwater.covers(self, river: River, x: Int, y: Int) -> Bool {
  front = @fronts.filter(each => each >= y).min() else return false
  row = river.rows[y]
  inland = max(max(row.left - x, x - row.right), 0)
  (front - y) + 10 * inland + scatter(x, y) / 40 < 40 * @level / crest
}

const mill = [
  "     ▄▄█▄▄▄▄▄▄▄▄▄▄▄▄     ",
  "  ▄███████████████████▄  ",
  "   █ ▪ ▪ SAWMILL ▪ ▪ █ ≡≡",
  "   █▄▄▄▄▄▄▄▄▄▄▄▄▄▄▄▄▄█≡≡≡",
]

// `ticks` moves the ripples along.
pub fn draw_river(
  edit frame: Frame,
  camera: Camera,
  river: River,
  backwater: Backwater,
  ticks: Int,
) {
  for y in camera.top..camera.top + frame.rows {
    for x in camera.left..=camera.left + frame.columns / camera.cell_width {
      (glyph, style) = terrain_look(river, x, y, ticks)
      background = if not backwater.covers(river, x, y) {
        style.background
      } else {
        match river.terrain(x, y) {
          :bank => flooded_green
          :water | :stone | :rock => deep_blue
          :sand | :planks => style.background
        }
      }

      camera.put(edit frame, x, y, glyph, Style { ..style, background })
    }
  }

  x = river.rows[river.boom_row()].middle() - 12 / camera.cell_width
  for offset, line in mill {
    style = Style { color: :numbered(180), background: forest_green }
    camera.put_text(edit frame, x, river.boom_row() + 1 + offset, line, style)
  }
}

fn terrain_look(river: River, x: Int, y: Int, ticks: Int) -> (Str, Style) {
  if y > river.boom_row() { return woods_look(x, y) }
  match river.terrain(x, y) {
    :water => water_look(river, x, y, ticks)
    :stone => ("▗▄▖", Style { color: :numbered(109), background: water_blue })
    :planks => ("╪╪╪", Style { color: :numbered(180), background: :numbered(58) })
    :rock =>
      (rock_glyph(river.terrain(x - 1, y) is :rock, river.terrain(x + 1, y) is :rock), rock_style)
    :sand => ("░░░", sand_style)
    :bank => {
      row = river.rows[y]
      is_shore = x == row.shore(:left) or x == row.shore(:right)
      if is_shore { shore_look(x, y) } else { woods_look(x, y) }
    }
  }
}

table rock_glyph(has_rock_on_left: Bool, has_rock_on_right: Bool) -> Str {
  false | false => "▟█▙"
  false | true  => "▟██"
  true  | false => "██▙"
  true  | true  => "███"
}

fn water_look(river: River, x: Int, y: Int, ticks: Int) -> (Str, Style) {
  if river.terrain(x, y - 1) is :rock {
    glyph = if (ticks / 3 + x) % 2 == 0 { "≈≈~" } else { "~≈≈" }
    return (glyph, Style { color: foam_white, background: water_blue })
  }

  glyph = match scatter(x, y - ticks / 4) {
    0..=3 => "~  "
    4..=6 => "  ~"
    else => "   "
  }

  (glyph, Style { color: ripple_blue, background: water_blue })
}

// The last of the snow lies along the water's edge.
fn shore_look(x: Int, y: Int) -> (Str, Style) {
  glyph = if scatter(x, y) < 50 { ":.." } else { "..:" }
  (glyph, shore_style)
}

fn woods_look(x: Int, y: Int) -> (Str, Style) {
  (glyph, color) = match scatter(x, y) {
    0..=17 => ("▲  ", Color.numbered(28))
    18..=35 => ("  ▲", Color.numbered(71))
    36..=39 => (".  ", Color.numbered(255))
    else => ("   ", forest_green)
  }

  (glyph, Style { color, background: forest_green })
}

pub fn draw_logs(edit frame: Frame, camera: Camera, river: River, logs: [Timber], ticks: Int) {
  for log in logs {
    var style = bark(log)
    if log.motion is :loosening(_, _) { style.reverse = ticks / 2 % 2 == 0 }
    if log.is_running() { style = Style { ..style, color: :numbered(231), bold: true } }
    is_rolling = log.is_running() and (ticks / 2 + log.id) % 2 == 0
    draw_log(edit frame, camera, river, log, style, is_rolling)
  }
}

// Neighbors mostly differ in shade, which helps to tell them apart in a pile.
fn bark(log: Timber) -> Style {
  if log.is_big_pine() {
    return Style { color: :numbered(216), background: :numbered(88) }
  }

  match log.id % 3 {
    0 => Style { color: :numbered(179), background: :numbered(94) }
    1 => Style { color: :numbered(223), background: :numbered(130) }
    else => Style { color: :numbered(52), background: :numbered(137) }
  }
}

// A log is painted on exactly the cells that it covers, so any wood that shows can be stood on.
fn draw_log(
  edit frame: Frame,
  camera: Camera,
  river: River,
  log: Timber,
  style: Style,
  is_rolling: Bool,
) {
  (first, middle, last) = match log.lie {
    :across if is_rolling => ("(≈≈", "≈≈≈", "≈≈)")
    :along if is_rolling => ("╭─╮", "┊ ┊", "╰─╯")
    :across => ("(══", "═══", "══)")
    :along => ("╭─╮", "│ │", "╰─╯")
  }

  for offset in 0..log.length {
    cell = log.cell(offset)
    glyph = if offset == 0 { first } else if offset == log.length - 1 { last } else { middle }
    draw_wood(edit frame, camera, river, cell, glyph, style)
  }
}

// A run can leave a log on top of ground that then holds the next one. So that ground shows through
// in one column of the cell, where it won't cover the log's end.
fn draw_wood(
  edit frame: Frame,
  camera: Camera,
  river: River,
  cell: Cell,
  glyph: Str,
  style: Style,
) {
  camera.put(edit frame, cell.x, cell.y, glyph, style)
  (ground, ground_style) = match river.terrain(cell.x, cell.y) {
    :rock => ("█", rock_style)
    :sand => ("░", sand_style)
    :bank => (":", shore_style)
    :water | :stone | :planks => return
  }

  inset = if glyph.ends_with(")") { 0 } else { camera.cell_width - 1 }
  camera.put_text(edit frame, cell.x, cell.y, ground, ground_style, inset)
}

// Lights up a log that presses on the one that was just tested.
pub fn draw_lit(edit frame: Frame, camera: Camera, river: River, log: Timber) {
  lit = Style { color: :numbered(94), background: :numbered(222), underline: true }
  draw_log(edit frame, camera, river, log, lit, is_rolling: false)
}

table heat(strain: Int) -> Color {
  0      => :numbered(151)
  1..=4  => :numbered(226)
  5..=14 => :numbered(214)
  else   => :numbered(203)
}

// Shows a tested log's strain as a number, with an arrow wherever it bears on ground or held wood.
pub fn draw_strain(
  edit frame: Frame,
  camera: Camera,
  river: River,
  logs: [Timber],
  at: Size,
  driver_cell: Cell,
  is_lit: Bool,
) {
  log = logs[at]
  if log.motion is not :floating { return }
  strain = pile.strain(logs, at)
  style = Style { color: :numbered(16), background: heat(strain), bold: true, underline: is_lit }
  draw_log(edit frame, camera, river, log, style, is_rolling: false)

  is_held = pile.held(river, logs)
  cells = List.filled_by(log.length, offset => log.cell(offset))
  bearings = cells.filter(cell => {
    below = cell.toward(:down, 1)
    is_on_wood = logs.find_where(other => other.covers(below)) is some(other) and is_held[other]
    cell.y == log.bottom() and (is_on_wood or river.terrain(below.x, below.y).stops_logs)
  })

  for cell in bearings { draw_wood(edit frame, camera, river, cell, "▼▼▼", style) }

  // The number keeps out from under the driver's feet, and off the ground and arrows if it can.
  cell = cells.min_by(cell => {
    (cell == driver_cell, river.terrain(cell.x, cell.y).stops_logs, bearings.has(cell))
  }) else panic("a log has cells")

  digits = if strain < 100 { "{strain}" } else { "++" }
  camera.put_text(edit frame, cell.x, cell.y, digits.pad_start(camera.cell_width), style)
}

pub fn draw_driver(edit frame: Frame, camera: Camera, spot: Spot, ticks: Int) {
  is_beat = ticks / 2 % 2 == 0
  dry = Style { color: :numbered(16), background: :numbered(231), bold: true }
  wet = Style { color: :numbered(16), background: :numbered(123), bold: true }
  (glyph, style) = match spot.footing {
    :ground | :log(_, _) => ("@_/", dry)
    :swimming(_) => (if is_beat { "@~~" } else { "~~@" }, wet)
    :shivering(_) => (if is_beat { "@ ;" } else { "; @" }, wet)
  }

  camera.put(edit frame, spot.cell.x, spot.cell.y, glyph, style)
}
