// The wind itself, and the guides that help to aim it.
import browser
import ../rules/morning { Morning }
import ../rules/wind { Wind, ticks_a_morning }
import ./brush { Pen, add_line, circle, line, stroke }
import ./frame { Spot, height, horizon, noise, spot_of, top, west, width }

const amber = "#ffd08a"
const warning = "#ff7d6b"

pub fn drift_of(wind: Wind) -> Spot { spot_of(wind.step().scaled(ticks_a_morning)) }

// Wisps of dust. Each one fades in, travels downwind, fades out, and starts again somewhere else.
pub fn paint_gusts(pen: Pen, wind: Wind, seconds: F64) {
  drift = drift_of(wind)
  for wisp in 0..(14 + 6 * wind.force) {
    age = seconds / 2.2 + noise(wisp, 0)
    (life, part) = (age.to_int_clamped(), age.floor_mod(1.0))
    middle = Spot {
      x: west + width * noise(wisp, 2 * life + 1),
      y: horizon + 8.0 + (top + height - horizon - 8.0) * noise(wisp, 2 * life + 2),
    }

    head = middle + drift * (1.2 * (part - 0.5))
    line(pen, [head - drift * 0.25 - drift.unit(), head])
    stroke(pen, "rgb(235 242 255 / {0.9 * part * (1.0 - part)})", 0.12)
  }
}

// An arrow from each stone that's frozen in shows how far its ice would go if nothing stopped it.
pub fn paint_guides(pen: Pen, morning: Morning, pixel: F64) {
  for i, stone in morning.stones {
    if morning.holders[i] is none { continue }
    color = if morning.first_overload(i) is none { amber } else { warning }
    paint_arrow(pen, spot_of(stone.at), drift_of(morning.wind), color, max(0.34, 1.7 * pixel))
  }
}

fn paint_arrow(pen: Pen, from: Spot, drift: Spot, color: Str, weight: F64) {
  tip = from + drift
  (back, aside) = (drift.unit() * (-4.0 * weight), drift.unit().turned_right() * (2.6 * weight))
  line(pen, [from, tip])
  add_line(pen, [tip + back + aside, tip, tip + back - aside])
  stroke(pen, "rgb(10 14 34 / 0.55)", 2.0 * weight)
  stroke(pen, color, weight)
}

// Rings spread from a stone for a moment after the ice has split there. `tick` needn't be whole.
pub fn paint_splits(pen: Pen, morning: Morning, tick: F64) {
  for split in morning.splits {
    age = (tick - F64(split.tick)) / 10.0
    if not (0.0 <= age < 1.0) { continue }
    for ring in [1.0, 0.55] {
      circle(pen, spot_of(split.at), 2.5 + 9.0 * ring * age.sqrt())
      stroke(pen, "rgb(255 255 255 / {1.0 - age})", 0.5 * ring)
    }
  }
}
