// Places on the river. The current runs down the screen, toward larger y.

// This is far wider than the river, so that a place just off the map can still be asked about.
pub type Coordinate = Int where -1000 <= it <= 1000

pub data Cell { x: Coordinate, y: Coordinate }

pub table Side | dx: Int {
  left         | -1
  right        | 1
}

pub fn Side.opposite(self) -> Side {
  if self is :left { :right } else { :left }
}

pub table Direction | dx: Int | dy: Int {
  left              | -1      | 0
  up                | 0       | -1
  down              | 0       | 1
  right             | 1       | 0
}

pub fn Cell.toward(self, direction: Direction, distance: Int) -> Cell {
  Cell { x: @x + direction.dx * distance, y: @y + direction.dy * distance }
}
