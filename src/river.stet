// The river's bed and banks, which never change during a drive.
import random { Rng }
import ./grid { Cell, Side }

// The width of the map, in cells, including the woods on both sides.
pub const map_width = 36

// How many cells a hop can cover. Stepping stones are laid this far apart.
pub const hop_reach = 3

// Logs float over stepping stones, and under the planks of the dam and the mill's boom.
pub table Terrain | stops_logs: Bool {
  water           | false
  stone           | false
  planks          | false
  rock            | true
  sand            | true
  bank            | true
}

pub table Reach | title: Str      | rows: Int | width: Int {
  landing       | "The Landing"   | 28        | 20
  split_rock    | "Split Rock"    | 34        | 17
  moose_bar     | "Moose Bar"     | 36        | 23
  narrows       | "The Narrows"   | 38        | 11
  devils_teeth  | "Devil's Teeth" | 36        | 21
  mill_pond     | "The Mill Pond" | 20        | 26
}

// The channel runs from `left` to `right`, inclusive.
pub data Row { left: Int, right: Int, reach: Reach, cells: [Terrain; map_width] }

pub fn Row.new(left: Int, right: Int, reach: Reach) -> Row {
  var cells = [Terrain.bank; map_width]
  for x in left..=right { cells[x] = :water }
  Row { left, right, reach, cells }
}

pub fn Row.width(self) -> Int { @right - @left + 1 }
pub fn Row.middle(self) -> Int { (@left + @right) / 2 }

// The column of the bank at the water's edge.
pub fn Row.shore(self, side: Side) -> Int {
  if side is :left { @left - 1 } else { @right + 1 }
}

pub fn Row.nearer_side(self, x: Int) -> Side {
  if x <= @middle() { :left } else { :right }
}

// The first row is the dam, and the last is the mill's boom.
pub data River { rows: List<Row> }

pub fn River.boom_row(self) -> Int { @rows.size - 1 }

pub fn River.contains(self, cell: Cell) -> Bool {
  0 <= cell.x < map_width and 0 <= cell.y < @rows.size
}

// Off the map, there are woods to the sides, and open water beyond the dam and the boom.
pub fn River.terrain(self, x: Int, y: Int) -> Terrain {
  if not 0 <= x < map_width { return :bank }
  if not 0 <= y < @rows.size { return :water }
  @rows[y].cells[x]
}

// Every river has the same reaches, but their order, bends and hazards differ.
pub fn River.generate(edit rng: Rng) -> River {
  var reaches = [Reach.landing, :split_rock, :moose_bar, :narrows, :devils_teeth, :mill_pond]
  rng.shuffle(edit reaches[2..5])

  var river = River { rows: [Row.new(8, 27, :landing)] }
  for reach in reaches {
    river.dig(reach, edit rng)
    river.add_hazards(reach, edit rng)
  }

  river.lay_planks()
  river
}

// A short stretch above the mill, with no hazards yet. Its straight banks catch nothing.
pub fn River.stretch(width: Int, boom_row: Size) -> River {
  left = (map_width - width) / 2
  var river = River {
    rows: List.filled(boom_row + 1, Row.new(left, left + width - 1, :devils_teeth)),
  }

  river.lay_planks()
  river
}

fn River.lay_planks(edit self) {
  for y in [0, @boom_row()] {
    edit row = @rows[y]
    for x in row.left..=row.right { row.cells[x] = :planks }
  }
}

// A reach bends or funnels first, and after that it only widens. So a pile behind its hazard hangs
// on the hazard, and not on the banks, until it has grown very long.
fn River.dig(edit self, reach: Reach, edit rng: Rng) {
  var left = @rows[@boom_row()].left, right = @rows[@boom_row()].right
  middle = (left + right) / 2 + rng.between(-4, 4)
  goal_left = (middle - reach.width / 2).clamp(3, map_width - 3 - reach.width)
  goal_right = goal_left + reach.width - 1

  var is_bending = true
  for _ in 0..reach.rows {
    if is_bending {
      if rng.chance(0.65) { left += (goal_left - left).sign() }
      if rng.chance(0.65) { right += (goal_right - right).sign() }
      is_bending = left != goal_left or right != goal_right
    } else {
      if left > 2 and rng.chance(0.05) { left -= 1 }
      if right < map_width - 3 and rng.chance(0.05) { right += 1 }
    }

    @rows.push(Row.new(left, right, reach))
  }
}

// Puts the hazards near the end of the reach that was just dug.
fn River.add_hazards(edit self, reach: Reach, edit rng: Rng) {
  y = @boom_row() - 6
  middle = @rows[y].middle() + rng.between(-1, 1)
  side: Side = if rng.chance(0.5) { :left } else { :right }
  match reach {
    :landing | :mill_pond => {}
    :split_rock => @add_island(:rock, middle + 1, y, [3], side)
    :moose_bar => {
      @add_island(:sand, middle + 2 * side.dx, y - 1, [2, 3, 4, 3, 2, 1], side)
      @add_island(:rock, middle - 4 * side.dx, y - 1, [1], side.opposite())
    }
    :narrows => @add_island(:rock, middle + 2 * side.dx, y, [1], side)
    :devils_teeth => for offset in [-5, 0, 5] {
      toward: Side = if offset == 0 { side } else if offset < 0 { :left } else { :right }
      @add_island(:rock, middle + offset, y + rng.between(-1, 1), [1], toward)
    }
  }
}

// An island has a row for each of `widths`. It always gets stepping stones to one bank, which is
// what keeps a log that wedges on it within reach when no timber is drifting by.
pub fn River.add_island(edit self, terrain: Terrain, x: Int, y: Int, widths: [Int], side: Side) {
  for offset, width in widths {
    for step in 0..width { @rows[y + offset].cells[x - width / 2 + step] = terrain }
  }

  edit row = @rows[y + widths.size - 1]
  var at = x, gap = 0
  while row.cells[at] is not :bank {
    gap = if row.cells[at] is :water { gap + 1 } else { 0 }
    if gap == hop_reach {
      row.cells[at] = :stone
      gap = 0
    }

    at += side.dx
  }
}
