// The cracked mud of the playa, and the water that lies on it.
import browser
import ../rules/pond { Pond }
import ./brush { Pen, add_line, add_outline, fill, stroke }
import ./frame { Spot, height, horizon, jitter, noise, top, west, width }
import ./light { Shades }

const sunlight = Shades { night: (58, 74, 142), dawn: (250, 206, 200), noon: (255, 255, 255) }
const far_water = Shades { night: (24, 44, 98), dawn: (170, 124, 156), noon: (96, 152, 198) }
const near_water = Shades { night: (8, 20, 56), dawn: (48, 76, 142), noon: (44, 106, 160) }

// This has thousands of cracks, so the scene paints it once and keeps it.
pub fn paint_mud(pen: Pen) {
  clay = pen.create_linear_gradient(0, horizon, 0, top + height)
  clay.add_color_stop(0, "#eadcc0")
  clay.add_color_stop(1, "#d9bf97")
  pen.fill_style = clay
  pen.fill_rect(west, top, width, height + 1.0)

  for row in 0..56 {
    for column in 0..70 {
      if (row + column) % 2 == 0 { paint_tile(pen, column, row) }
    }
  }
}

// Dry mud cracks into tiles of about six sides, laid like bricks.
fn paint_tile(pen: Pen, column: Int, row: Int) {
  corners = [(0, 0), (1, 0), (2, 0), (2, 1), (1, 1), (0, 1)]
  pen.begin_path()
  add_line(pen, corners.map(((across, down)) => tile_corner(column + across, row + down)))
  pen.close_path()
  fill(pen, "rgb(255 248 230 / {0.22 * noise(column, row + 100)})")
  stroke(pen, "rgb(122 92 58 / {min(0.03 + 0.008 * F64(row), 0.17)})", 0.11)
}

// The rows shrink toward the horizon, which gives the flat map a little depth.
fn tile_corner(column: Int, row: Int) -> Spot {
  zigzag = if (row + column) % 2 == 0 { 0.15 } else { -0.15 }
  depth = F64(row) + zigzag + 0.25 * jitter(column, row)
  Spot {
    x: west - 3.0 + 1.75 * (F64(column) + 0.35 * jitter(row, column + 200)),
    y: horizon + 2.3 * depth * (depth + 8.0) / (depth + 40.0),
  }
}

pub fn paint_sunlight(pen: Pen, daylight: F64) {
  pen.global_composite_operation = :multiply
  pen.fill_style = sunlight.at(daylight)
  pen.fill_rect(west, horizon, width, height)
  pen.global_composite_operation = :source_over
}

// `depth` falls from 1 to 0 as the pond dries, which leaves a stain where it was.
pub fn paint_water(pen: Pen, pond: Pond, daylight: F64, depth: F64) {
  pen.begin_path()
  add_outline(pen, pond.shore)
  for bar in pond.bars { add_outline(pen, bar) }
  for damp in [4.0, 2.4, 1.0] { stroke(pen, "rgb(20 14 24 / {0.012 + 0.07 * depth})", damp) }
  pen.fill_style = "rgb(150 110 66 / 0.13)"
  pen.fill(fill_rule: :evenodd)

  water = pen.create_linear_gradient(0, horizon, 0, top + height)
  water.add_color_stop(0, far_water.at(daylight, opacity: 0.84 * depth))
  water.add_color_stop(1, near_water.at(daylight, opacity: 0.8 * depth))
  pen.fill_style = water
  pen.fill(fill_rule: :evenodd)
  stroke(pen, "rgb(214 228 255 / {0.3 * depth})", 0.16)
}
