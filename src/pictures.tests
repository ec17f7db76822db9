// Turns a picture into a river and its logs, for tests. `#` is bank, `*` rock, `:` sand, `o` a
// stepping stone, `=` planks and `.` water. Each capital letter is a log, and A has the id 0.
import random
import ./drive { Drive }
import ./game { Game }
import ./grid { Cell }
import ./mode { Mode }
import ./river { River, Row }
import ./timber { Timber }

pub fn river_in(picture: Str) -> River {
  River {
    rows: picture.lines().map(line => {
      left = line.bytes.find_where(byte => byte != '#') else panic("a row has a channel")
      right = line.bytes.find_last_where(byte => byte != '#') else panic("a row has a channel")
      var row = Row.new(left, right, :narrows)
      for x, byte in line.bytes {
        match byte {
          '*' => row.cells[x] = :rock
          ':' => row.cells[x] = :sand
          'o' => row.cells[x] = :stone
          '=' => row.cells[x] = :planks
          else => {}
        }
      }

      row
    }),
  }
}

pub fn logs_in(picture: Str) -> List<Timber> {
  var logs = List<Timber>()
  for id in 0..26 {
    var cells = List<Cell>()
    for y, line in picture.lines() {
      for x, byte in line.bytes {
        if Int(byte) == Int('A') + id { cells.push(Cell { x, y }) }
      }
    }

    [first, second, ..] = cells else continue
    lie: timber.Lie = if first.y == second.y { :across } else { :along }
    logs.push(Timber { id, x: first.x, y: first.y, lie, length: cells.size })
  }

  logs
}

pub fn letters(logs: [Timber]) -> Text {
  var text = ""
  for log in logs { text.push(u8(Int('A') + log.id)) }
  text
}

// A and B are both wedged, and D rests on both. F is beside the pile, and G is below it.
pub const two_rocks = """
  #============#
  #............#
  #..EEE.......#
  #..C......FFF#
  #..C.........#
  #..CDDDDD....#
  #.AAAA.BBB...#
  #..*..o.*..o.#
  #...GGG......#
  #............#
  #............#
  #............#
  #............#
  #............#
  #............#
  #============#
  """

pub fn drive_in(picture: Str, mode: Mode = :drive) -> Drive {
  Drive.new(river_in(picture), logs_in(picture), [], random.new(1), mode)
}

// The driver starts at `x` and `y`.
pub fn game_in(picture: Str, x: Int, y: Int, mode: Mode = :drive) -> Game {
  Game.new(drive_in(picture, mode), Cell { x, y })
}

// Adds straight water and a boom below a picture that's 14 cells wide.
pub fn with_run_out(picture: Str, rows: Int = 20) -> Text {
  picture + "\n#............#".repeat(rows) + "\n#============#"
}
