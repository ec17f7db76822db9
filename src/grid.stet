// Places on the river. The current runs down the screen, toward larger y.

// This is far wider than the river, so that a place just off the map can still be asked about.
pub type Coordinate = Int where -1000 <= it <= 1000

pub data Cell { x: Coordinate, y: Coordinate }

pub table Side | dx: Int {
  left         | -1
  right        | 1
}
