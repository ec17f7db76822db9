// Reads the river off a frame as a player would, for tests. It doesn't use the Camera: it finds the
// driver's `@`, and counts cells from there.
import extra/tui { Color, Frame, Style }
import ./gauges { map_columns }
import ./grid { Cell }
import ./river { Terrain }

// What the screen shows for one cell.
pub data Tile { text: Text, style: Style }

// The cells that are wholly in view, given that the driver is at `driver`.
pub fn tiles_on(frame: Frame, driver: Cell) -> Map<Cell, Tile> {
  width = if frame.columns >= 115 { 3 } else { 2 }
  status_lines = if frame.text().contains("Round ") { 2 } else { 1 }
  rows = frame.runs()[status_lines..frame.rows - 2].map(runs => {
    cut_into_tiles(runs, width, (frame.columns - map_columns) / width)
  })

  row = rows.find_where(tiles => tiles.any(tile => tile.is_driver())) else panic("no @ in view")
  column = rows[row].find_where(tile => tile.is_driver()) else panic("that row has the driver")

  var found = Map<Cell, Tile>()
  for y, tiles in rows {
    for x, tile in tiles {
      found[Cell { x: driver.x + x - column, y: driver.y + y - row }] = tile
    }
  }

  found
}

fn cut_into_tiles(runs: [tui.Run], width: Int, count: Int) -> List<Tile> {
  var tiles = List<Tile>(), column = 0
  for run in runs {
    for char in run.text.chars {
      if column % width == 0 { tiles.push(Tile { text: "", style: run.style }) }
      tiles[column / width].text.push_char(char)
      column += 1
    }
  }

  tiles.truncate(count)
  tiles
}

pub fn Tile.is_driver(self) -> Bool { @text.contains("@") }

// This goes by shape alone, since the game can be played without color.
pub fn Tile.is_wood(self) -> Bool {
  rest = @text.char_list().filter(char => char != ' ' and ground_for(char) is none)
  not rest.is_empty() and rest.all(char => {
    char is '(' | '═' | ')' | '╭' | '─' | '╮' | '│' | '╰' | '╯' | '≈' | '┊' | '▼' | '0'..='9'
  })
}

pub fn Tile.has_number(self) -> Bool { @text.char_list().any(char => char.is_digit()) }

table ground_for(char: Char) -> Terrain? {
  '█'  => :rock
  '░'  => :sand
  ':'  => :bank
  else => none
}

// The ground that shows from under wood.
pub fn Tile.ground_beneath(self) -> Terrain? {
  @text.char_list().filter_map(char => ground_for(char)).first()
}

pub fn Tile.terrain(self) -> Terrain {
  if @text.contains("▗") { return :stone }
  if @text.contains("╪") { return :planks }
  if @text.contains("░") { return :sand }
  if @text.contains("▟") or @text.contains("█") { return :rock }
  if @style.background is :numbered(24 | 25) { :water } else { :bank }
}

// The Linux console has no bright backgrounds, so a bright color counts as its plain one.
table hue(color: Color) -> Color {
  :numbered(0 | 8)  => :black
  :numbered(1 | 9)  => :red
  :numbered(2 | 10) => :green
  :numbered(3 | 11) => :yellow
  :numbered(4 | 12) => :blue
  :numbered(5 | 13) => :magenta
  :numbered(6 | 14) => :cyan
  :numbered(7 | 15) => :white
  else              => color
}

// The frame's text, with a space for each character that's drawn in its background's color.
pub fn visible_text(frame: Frame) -> Text {
  lines = frame.runs().map(
    runs => runs
      .map(run => {
        is_hidden =
          hue(run.style.color) == hue(run.style.background) and run.style.color is not :usual
        if is_hidden { " ".repeat(run.text.char_count()) } else { run.text }
      })
      .join("")
  )

  lines.join("\n")
}
