// Makes a pond and its stones from random numbers.
import random { Rng }
import ./outline { Outline }
import ./point { Point, meter }
import ./pond { Pond }
import ./stone { Stone }
import ./wind { Heading }

// The half width and half height of the pond, and of the part where stones start.
const pond_reach = Point { x: 52 * meter, y: 36 * meter }
const stone_reach = Point { x: 27 * meter, y: 17 * meter }

const bar_reach = Point { x: 4200, y: 3000 }
const stone_spacing = 9 * meter

// The geologists who first followed the stones of Racetrack Playa gave them women's names, and
// the heaviest was Karen. Here each has its own initial.
const names: List<Text> = [
  "Agnes", "Bea", "Cora", "Diane", "Edith", "Fern", "Greta", "Hazel", "Ida", "June", "Karen",
]

fn on_oval(heading: Heading, reach: Point) -> Point {
  Point { x: heading.east * reach.x / meter, y: heading.south * reach.y / meter }
}

// An oval whose corners are each drawn in by up to `wobble` percent.
pub fn oval(edit rng: Rng, reach: Point, wobble: Int = 0) -> Outline {
  var corners = List<Point>()
  for heading in Heading.all {
    corners.push(on_oval(heading, reach).scaled(100 - rng.below(wobble + 1), over: 100))
  }

  Outline { corners }
}

fn inside_oval(edit rng: Rng, reach: Point) -> Point {
  loop {
    spot = Point { x: rng.between(-meter, meter), y: rng.between(-meter, meter) }
    if spot.is_within(meter, Point {}) {
      return Point { x: spot.x * reach.x / meter, y: spot.y * reach.y / meter }
    }
  }
}

// Points in an oval that keep `spacing` apart. The spacing gives way slowly, so that they always
// fit.
pub fn scatter(edit rng: Rng, count: Int, reach: Point, spacing: Int) -> List<Point> {
  var points = List<Point>(), gap = spacing
  while points.size < count {
    spot = inside_oval(edit rng, reach)
    if points.any(other => other.is_within(gap, spot)) {
      gap = gap * 499 / 500
    } else {
      points.push(spot)
    }
  }

  points
}

// The bars lie in a ring between the stones and the shore.
pub fn new_pond(edit rng: Rng, bar_count: Int) -> Pond {
  shore = oval(edit rng, pond_reach, wobble: 11).rounded().rounded()
  var bars = List<Outline>(), heading = Heading.n.turned(rng.below(16))
  for _ in 0..bar_count {
    middle = on_oval(heading, pond_reach).scaled(rng.between(62, 68), over: 100)
    bars.push(oval(edit rng, bar_reach, wobble: 25).rounded().shifted(middle))
    heading = heading.turned(rng.between(4, 6))
  }

  Pond { shore, bars }
}

// The boulders come last.
pub fn new_stones(edit rng: Rng, pebbles: Int, boulders: Int) -> List<Stone> {
  var stones = List<Stone>()
  for index, at in scatter(edit rng, pebbles + boulders, stone_reach, stone_spacing) {
    stones.push(
      if index < pebbles {
        Stone(names[index], rng.between(1, 4), at)
      } else {
        Stone(names[names.size - pebbles - boulders + index], rng.between(9, 14), at)
      }
    )
  }

  stones
}
