// The colors of the river, and of the gauges around it.
import colors { ColorSupport }
import extra/tui { Color, Style }

const bright_red = Color.numbered(9)
const bright_yellow = Color.numbered(11)
const bright_blue = Color.numbered(12)
const bright_magenta = Color.numbered(13)
const bright_cyan = Color.numbered(14)
const bright_white = Color.numbered(15)

// The gauges' colors stay apart when a terminal with 16 is given the nearest that it has.
pub const alarm_text = Color.numbered(231)
pub const alarm_background = Color.numbered(160)
pub const map_timber = Color.numbered(215)
pub const map_water = Color.numbered(17)

// Many of the river's would look alike there, so each paint names one of the 16 too. A mark needs
// another hue than its background, since some terminals have no bright backgrounds.
pub table Paint | of_256: u8 | of_16: Color {
  water         | 24         | :blue
  deep_water    | 25         | bright_blue
  ripple        | 74         | :cyan
  foam          | 195        | bright_white
  stone         | 109        | bright_cyan
  rock          | 250        | :white
  sand          | 186        | :yellow
  timberwork    | 180        | :black
  sand_grain    | 180        | :red
  planks        | 58         | :yellow
  shore         | 65         | :green
  woods         | 22         | :green
  flooded_bank  | 30         | :cyan
  snow          | 255        | bright_white
  dark_tree     | 28         | :black
  light_tree    | 71         | :black
  pine          | 88         | :red
  pine_grain    | 216        | bright_yellow
  dark_bark     | 94         | :black
  dark_grain    | 179        | :yellow
  warm_bark     | 130        | :black
  warm_grain    | 223        | bright_yellow
  pale_bark     | 137        | :black
  pale_grain    | 52         | :white
  lit_bark      | 222        | bright_yellow
  lit_grain     | 94         | :black
  no_strain     | 151        | :green
  light_strain  | 226        | :yellow
  heavy_strain  | 214        | bright_red
  great_strain  | 203        | bright_magenta
  wet           | 123        | bright_cyan
  black         | 16         | :black
  white         | 231        | bright_white
}

// A Style whose colors have yet to be chosen for the terminal.
pub data Look {
  color: Paint,
  background: Paint,
  bold: Bool = false,
  underline: Bool = false,
  reverse: Bool = false,
}

fn Paint.color(self, palette: ColorSupport) -> Color {
  if palette is :ansi16 { @of_16 } else { :numbered(@of_256) }
}

pub fn Look.style(self, palette: ColorSupport) -> Style {
  color = @color.color(palette)
  Style {
    color,
    background: @background.color(palette),
    // With 16 colors, many terminals show bold black as a faint gray.
    bold: @bold and color is not :black,
    underline: @underline,
    reverse: @reverse,
  }
}
