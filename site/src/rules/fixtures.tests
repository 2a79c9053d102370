// Plain shapes for tests, measured in meters so that their answers can be worked out by hand.
import ./outline { Outline }
import ./point { Point, meter }

pub fn place(x: Int, y: Int) -> Point { Point { x: x * meter, y: y * meter } }

pub fn box(west: Int, north: Int, east: Int, south: Int) -> Outline {
  Outline {
    corners: [place(west, north), place(east, north), place(east, south), place(west, south)],
  }
}
