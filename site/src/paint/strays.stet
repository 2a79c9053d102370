// The red that shows where the trails are off the sketch. It's painted in two passes: on the mud
// before any stone, and then on each stone, between its rock and its letter. Both paint a thin
// line, and a wide patch wherever a letter would hide that.
import browser
import ../rules/stone { Stone }
import ./brush { Pen, add_line, faded, shape, stroke }
import ./frame { Spot, spot_of }
import ./stones { drawn_outline, drawn_radius, letter_size }

pub data Strays { spots: List<Spot>, opacity: F64 }

// The line is this wide, or wider on a small pond, so that it can still be seen.
const line_meters = 0.8
const least_line_pixels = 4.0

// A letter can hide a spot that's within this many letter sizes of its stone's middle.
const letter_reach = 0.4

// A patch is this many letter sizes wide, so that it shows all around its letter. On a small pond
// that would leave too thin a rim.
const patch_letters = 1.3
const least_patch_pixels = 15.0

// Red is looked for within this many of a stone's radii. Its corners reach 1.1, and the rest is for
// a line that only overlaps its edge.
const stone_reach = 1.5

// `pixel` is the size of one of the screen's pixels, in meters.
pub fn paint_strays_on_mud(pen: Pen, strays: Strays, stones: [Stone], pixel: F64) {
  faded(pen, strays.opacity, () => {
    paint_line(pen, strays.spots, pixel)
    paint_patches(pen, strays.spots, stones.map(stone => spot_of(stone.at)), pixel)
  })
}

// A whole stretch can lie under a stone, so its red shows through. That keeps within the stone's
// edge, where there's no other stone's letter to hide.
pub fn paint_strays_on_stone(pen: Pen, strays: Strays, stone: Stone, at: Spot, pixel: F64) {
  if strays.spots.is_empty() { return }
  faded(pen, strays.opacity, () => {
    reach = stone_reach * drawn_radius(stone, pixel)
    beneath = strays.spots.filter(spot => (spot - at).length() < reach)
    pen.save()
    shape(pen, drawn_outline(stone, at, pixel))
    pen.clip()
    paint_line(pen, beneath, pixel)
    paint_patches(pen, beneath, [at], pixel)
    pen.restore()
  })
}

fn paint_line(pen: Pen, spots: [Spot], pixel: F64) {
  redden(pen, spots, max(line_meters, least_line_pixels * pixel))
}

fn paint_patches(pen: Pen, spots: [Spot], stone_middles: [Spot], pixel: F64) {
  size = letter_size(pixel)
  reach = letter_reach * size
  hidden = spots.filter(spot => stone_middles.any(middle => (spot - middle).length() < reach))
  redden(pen, hidden, max(patch_letters * size, least_patch_pixels * pixel))
}

// Each spot is a dot, and those of one stretch run together.
fn redden(pen: Pen, spots: [Spot], width: F64) {
  pen.begin_path()
  for spot in spots { add_line(pen, [spot, spot + Spot { x: 0.01 }]) }
  stroke(pen, "#cf3f2e", width)
}
