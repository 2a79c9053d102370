// The ranger's sketch, in colored pencil, and its tracing over the pond.
import browser
import ../rules/outline { Outline }
import ../rules/pond { Pond }
import ../rules/stone { Stone }
import ./brush { Pen, add_line, circle, fill, fit, line, look_at, shape, stroke, write }
import ./frame { Spot, jitter, spot_of }
import ./light { darkness }
import ./stones { color_of }

pub const page_corner = Spot { x: -55.0, y: -38.5 }
pub const page_width = 110.0
const page_height = 77.0

const pencil = "rgb(66 54 44 / 0.85)"
const paper = "#f4ead2"
const handwriting = "italic 700 20px Georgia, serif"

// `stones` are the ones that the ranger drew, as they lay after the fifth morning.
pub fn paint_sketch(canvas: HTMLCanvasElement, pond: Pond, stones: [Stone]) {
  pen = canvas.get_context("2d") else return
  _ = fit(canvas, page_width / page_height)
  look_at(pen, page_corner, page_width)
  pen.clear_rect(page_corner.x, page_corner.y, page_width, page_height + 1.0)

  paint_freehand(pen, pond.shore, "rgb(110 150 170 / 0.12)")
  for bar in pond.bars { paint_freehand(pen, bar, "rgb(170 130 80 / 0.3)") }
  paint_north_and_scale(pen)
  for stone in stones {
    line(pen, stone.trail.map(spot_of))
    stroke(pen, color_of(stone, lightness: 0.52), 0.55)
  }

  for stone in stones { paint_start(pen, stone) }
  for stone in stones {
    circle(pen, spot_of(stone.at), 0.95)
    fill(pen, color_of(stone, lightness: 0.45))
  }
}

fn paint_start(pen: Pen, stone: Stone) {
  start = spot_of(stone.trail[0])
  circle(pen, start, 2.0)
  fill(pen, paper)
  stroke(pen, color_of(stone, lightness: 0.52), 0.3)
  write(pen, stone.letter(), start, 2.9, color_of(stone, lightness: 0.38), font: handwriting)
}

// Going around twice, a little differently each time, looks drawn by hand.
fn paint_freehand(pen: Pen, outline: Outline, wash: Str) {
  for pass in 0..2 {
    shape(
      pen,
      outline.corners.map(
        it => spot_of(it) + Spot { x: jitter(it.x, pass), y: jitter(it.y, pass) } * 0.3
      ),
    )
    if pass == 0 { fill(pen, wash) }
    stroke(pen, "rgb(66 54 44 / 0.45)", 0.22)
  }
}

fn paint_north_and_scale(pen: Pen) {
  line(pen, [Spot { x: 50.0, y: -25.0 }, Spot { x: 50.0, y: -32.5 }])
  add_line(pen, [
    Spot { x: 48.8, y: -30.3 },
    Spot { x: 50.0, y: -32.5 },
    Spot { x: 51.2, y: -30.3 },
  ])
  add_line(pen, [(-53.0, 35.5), (-53.0, 36.7), (-41.0, 36.7), (-41.0, 35.5)].map(((x, y)) => Spot {
    x,
    y,
  }))

  stroke(pen, pencil, 0.28)
  write(pen, "N", Spot { x: 50.0, y: -35.0 }, 3.4, pencil, font: handwriting)
  write(pen, "12 m", Spot { x: -47.0, y: 34.2 }, 3.2, pencil, font: handwriting)
}

// The lines are pale by night and dark by day. `pixel` is the size of a screen's pixel, in meters.
pub fn paint_tracing(pen: Pen, stones: [Stone], daylight: F64, pixel: F64) {
  width = max(0.26, 1.3 * pixel)
  for stone in stones {
    color = color_of(stone, lightness: 0.42 + 0.44 * darkness(daylight))
    pen.set_line_dash([2.0 * width, 2.4 * width])
    line(pen, stone.trail.map(spot_of))
    stroke(pen, color, width)
    pen.set_line_dash([0.0])
    circle(pen, spot_of(stone.at), 3.2 * width)
    stroke(pen, color, width)
  }
}
