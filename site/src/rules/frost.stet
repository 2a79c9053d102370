// Makes a night's ice: one floe in the middle of the pond, broken into convex sheets.
import random { Rng }
import ./landscape { oval, scatter }
import ./morning { Ice }
import ./outline { Outline }
import ./point { Line, Point, meter }
import ./pond { Pond }

const floe_reach = Point { x: 40 * meter, y: 27 * meter }
const half_gap = 550
const clear_of_bars = 6500
const smallest_area = 60 * meter * meter

// The floe breaks into `pieces` sheets, and `melted` of them are gone by dawn.
pub data Climate { pieces: Int, melted: Int = 0, floe_percent: Int = 100, strength: Int = 60 }

pub fn freeze(edit rng: Rng, pond: Pond, climate: Climate) -> Ice {
  reach = floe_reach.scaled(climate.floe_percent, over: 100)
  floe = broken_edge(edit rng, oval(edit rng, reach))
  seeds = scatter(edit rng, climate.pieces, reach.scaled(85, over: 100), reach.y * 2 / 3)
  sheets = seeds[climate.melted..]
    .map(seed => away_from_bars(nearest_part(floe, seed, seeds), pond))
    .filter(sheet => sheet.area() >= smallest_area and not pond.grounds(sheet))
  Ice { strength: climate.strength + 2 * rng.between(-4, 4), sheets }
}

// Leaving out some of an oval's corners keeps it convex, and makes it look snapped off.
fn broken_edge(edit rng: Rng, floe: Outline) -> Outline {
  var corners = List<Point>(), was_kept = false
  for corner in floe.corners {
    was_kept = not was_kept or rng.below(2) == 0
    if was_kept { corners.push(corner) }
  }

  Outline { corners }
}

// The part of the floe that's nearer to this seed than to any other, less a gap of open water.
fn nearest_part(floe: Outline, seed: Point, seeds: [Point]) -> Outline {
  var part = floe
  for other in seeds {
    if other == seed { continue }
    part = beyond(part, seed.plus(other).scaled(1, over: 2), toward: seed, gap: half_gap)
  }

  part
}

fn away_from_bars(sheet: Outline, pond: Pond) -> Outline {
  var part = sheet
  for bar in pond.bars {
    part = beyond(part, bar.middle(), toward: sheet.middle(), gap: clear_of_bars)
  }

  part
}

// The part of a sheet that's more than `gap` past `from`, going toward another point.
fn beyond(sheet: Outline, from: Point, toward: Point, gap: Int) -> Outline {
  if from == toward { return Outline { corners: [] } }
  sheet.right_of(Line { through: from, along: from.minus(toward).turned_right() }.moved_right(gap))
}
