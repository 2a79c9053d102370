import ./point { Point, meter }

// The way that a wind blows toward. `east` and `south` are the parts of a one-meter step that way.
pub table Heading | label: Str | words: Str        | east: Int | south: Int {
  n               | "N"        | "north"           | 0         | -1000
  nne             | "NNE"      | "north-northeast" | 383       | -924
  ne              | "NE"       | "northeast"       | 707       | -707
  ene             | "ENE"      | "east-northeast"  | 924       | -383
  e               | "E"        | "east"            | 1000      | 0
  ese             | "ESE"      | "east-southeast"  | 924       | 383
  se              | "SE"       | "southeast"       | 707       | 707
  sse             | "SSE"      | "south-southeast" | 383       | 924
  s               | "S"        | "south"           | 0         | 1000
  ssw             | "SSW"      | "south-southwest" | -383      | 924
  sw              | "SW"       | "southwest"       | -707      | 707
  wsw             | "WSW"      | "west-southwest"  | -924      | 383
  w               | "W"        | "west"            | -1000     | 0
  wnw             | "WNW"      | "west-northwest"  | -924      | -383
  nw              | "NW"       | "northwest"       | -707      | -707
  nnw             | "NNW"      | "north-northwest" | -383      | -924
}

pub const compass_points = 16

// Positive points turn clockwise.
pub fn Heading.turned(self, points: Int) -> Heading {
  Heading.all[(Int(self) + points).floor_mod(compass_points)]
}

pub fn Heading.step(self, length: Int) -> Point {
  Point { x: @east, y: @south }.scaled(length, over: meter)
}

pub const strongest = 6
pub type Force = Int where 1 <= it <= strongest

pub data Wind { heading: Heading, force: Force }

// A morning is worked out in this many equal ticks.
pub const ticks_a_morning = 50

// Ice that nothing stops drifts this far in a morning, for each unit of force.
pub const drift_per_force = 4 * meter

pub fn Wind.drift(self) -> Int { @force * drift_per_force }

// How far ice moves in one tick, if it has veered off the wind by so many points of the compass.
pub fn Wind.step(self, veer: Int = 0) -> Point {
  // It's 8 cm for each unit of force, to within a millimeter east and south.
  spec way = Heading.all[(Int(@heading) + veer).floor_mod(16)]
  claim (1000 * result.x - 80 * @force * way.east).abs() < 1000
  claim (1000 * result.y - 80 * @force * way.south).abs() < 1000

  @heading.turned(veer).step(@drift() / ticks_a_morning)
}

// The wind that comes closest to carrying a stone along this arrow.
pub fn wind_along(arrow: Point) -> Wind {
  heading = Heading.all.max_by(it => it.east * arrow.x + it.south * arrow.y) else Heading.n
  force = (arrow.length() + drift_per_force / 2) / drift_per_force
  Wind { heading, force: force.clamp(1, strongest) }
}
