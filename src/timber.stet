// One log, and what it touches.
import ./grid { Cell, Coordinate }
import ./river { River }

pub type Length = Int where 3 <= it <= 6

// A log lies across the current or along it.
pub type Lie = across | along

// A log that's been pried is `loosening` for some ticks. Then it and all that it held are `running`
// on the water that had backed up, which lifts them over the ground until they're past a row.
pub type Motion = floating | loosening(ticks: Int, lets_out_water: Bool) | running(past_row: Int)

// `x` and `y` are the cell of its left or upstream end.
pub data Timber {
  id: Int,
  x: Coordinate,
  y: Coordinate,
  lie: Lie,
  length: Length,
  motion: Motion = :floating,
  // How far it has drifted toward its next move, in hundredths of a row.
  progress: Int = 0,
  // How many moves in a row it has hung back from running aground.
  balks: Int = 0,
}

// A longer log is thicker too.
pub fn board_feet(length: Length) -> Int { 10 * length * length }

// The biggest pines are too heavy for the current to turn aside from rocks and sand.
pub fn Timber.is_big_pine(self) -> Bool { @length == 6 }

pub fn Timber.is_running(self) -> Bool { @motion is :running(_) }

pub fn Timber.right(self) -> Int {
  if @lie is :across { @x + @length - 1 } else { @x }
}

pub fn Timber.bottom(self) -> Int {
  if @lie is :along { @y + @length - 1 } else { @y }
}

// Where the log's wood is, for claims.
pub spec fn Timber.is_at(self, x: Int, y: Int) -> Bool {
  match @lie {
    :across => y == @y and @x <= x < @x + @length
    :along => x == @x and @y <= y < @y + @length
  }
}

pub fn Timber.covers(self, cell: Cell) -> Bool {
  claim result == @is_at(cell.x, cell.y)

  @x <= cell.x <= @right() and @y <= cell.y <= @bottom()
}

// The cell that's `offset` cells from the log's left or upstream end.
pub fn Timber.cell(self, offset: Int) -> Cell {
  if @lie is :across { Cell { x: @x + offset, y: @y } } else { Cell { x: @x, y: @y + offset } }
}

fn Timber.shares_a_column(self, other: Timber) -> Bool {
  @x <= other.right() and other.x <= @right()
}

pub fn Timber.overlaps(self, other: Timber) -> Bool {
  claim result == any x: Int {
    any y: Int { @is_at(x, y) and other.is_at(x, y) }
  }

  spec column = max(@x, other.x)
  spec row = max(@y, other.y)
  prove if @shares_a_column(other) and @y <= other.bottom() and other.y <= @bottom() {
    @is_at(column, row) and other.is_at(column, row)
  }

  @shares_a_column(other) and @y <= other.bottom() and other.y <= @bottom()
}

// Whether the current presses this log against `other`. Lying side by side doesn't count.
pub fn Timber.rests_on(self, other: Timber) -> Bool {
  // For logs that are apart, it means that on the screen, one is directly above the other
  // somewhere.
  claim if not @overlaps(other) {
    result == any x: Int {
      any y: Int { @is_at(x, y) and other.is_at(x, y + 1) }
    }
  }

  spec column = max(@x, other.x)
  prove if other.y == @bottom() + 1 and @shares_a_column(other) {
    @is_at(column, @bottom()) and other.is_at(column, @bottom() + 1)
  }

  other.y == @bottom() + 1 and @shares_a_column(other)
}

// Whether the current presses it against rock, sand or bank.
pub fn Timber.is_aground(self, river: River) -> Bool {
  claim result
    == (not @is_running()
      and any x in @x..@right() + 1 { river.terrain(x, @bottom() + 1).stops_logs })

  if @is_running() { return false }
  for x in @x..@right() + 1 {
    if river.terrain(x, @bottom() + 1).stops_logs { return true }
  }

  false
}

pub fn Timber.moved(self, dx: Int, dy: Int) -> Timber { Timber { ..self, x: @x + dx, y: @y + dy } }

// The log after a quarter turn about its cell at `pivot`.
pub fn Timber.turned(self, pivot: Int) -> Timber {
  match @lie {
    :across => Timber { ..self, lie: :along, x: @x + pivot, y: @y - pivot }
    :along => Timber { ..self, lie: :across, x: @x - pivot, y: @y + pivot }
  }
}
