// Plain shapes for tests, measured in meters so that their answers can be worked out by hand, and a
// ruler that shares no code with the rules.
import ./outline { Outline }
import ./point { Point, meter }

pub fn place(x: Int, y: Int) -> Point { Point { x: x * meter, y: y * meter } }

pub fn box(west: Int, north: Int, east: Int, south: Int) -> Outline {
  Outline {
    corners: [place(west, north), place(east, north), place(east, south), place(west, south)],
  }
}

// In millimeters, to the nearest point of any edge.
pub fn distance_to_edge(outline: Outline, at: Point) -> F64 {
  var nearest = 1e12
  for i, from in outline.corners {
    to = outline.corners[(i + 1) % outline.corners.size]
    (east, south) = (F64(to.x - from.x), F64(to.y - from.y))
    (x, y) = (F64(at.x - from.x), F64(at.y - from.y))
    along = ((x * east + y * south) / max(east * east + south * south, 1.0)).clamp(0.0, 1.0)
    nearest = min(nearest, (x - along * east).hypot(y - along * south))
  }

  nearest
}
