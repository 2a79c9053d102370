// The strip of sky and mountains along the top of the picture.
import browser
import ./brush { Pen, circle, fill, shape }
import ./frame { Spot, horizon, noise, top, west, width }
import ./light { Shades, darkness }

const zenith = Shades { night: (7, 11, 32), dawn: (74, 86, 150), noon: (96, 160, 220) }
const skyline = Shades { night: (38, 50, 100), dawn: (255, 186, 130), noon: (214, 232, 242) }
const far_range = Shades { night: (30, 38, 78), dawn: (156, 112, 142), noon: (158, 162, 188) }
const near_range = Shades { night: (17, 22, 48), dawn: (98, 68, 98), noon: (140, 118, 112) }

pub fn paint_sky(pen: Pen, daylight: F64, seconds: F64) {
  air = pen.create_linear_gradient(0, top, 0, horizon - 2.0)
  air.add_color_stop(0, zenith.at(daylight))
  air.add_color_stop(1, skyline.at(daylight))
  pen.fill_style = air
  pen.fill_rect(west, top, width, horizon - top)

  if darkness(daylight) > 0.0 { paint_stars(pen, darkness(daylight), seconds) }
  paint_orb(pen, Spot { x: -36.0, y: top + 3.8 + 30.0 * daylight }, 1.3, "226 234 255")
  paint_orb(
    pen,
    Spot { x: 44.0 - 14.0 * daylight, y: horizon + 1.0 - 12.0 * daylight.sqrt() },
    1.7,
    "255 240 200",
  )
  paint_range(pen, 1, 8.0, far_range.at(daylight))
  paint_range(pen, 2, 4.4, near_range.at(daylight))
}

fn paint_stars(pen: Pen, brightness: F64, seconds: F64) {
  for star in 0..110 {
    at = Spot { x: west + width * noise(star, 1), y: top + 11.0 * noise(star, 2) }
    twinkle = 0.7 + 0.3 * (seconds * (1.0 + 2.0 * noise(star, 3)) + F64(star)).sin()
    circle(pen, at, 0.05 + 0.11 * noise(star, 4).powi(3))
    fill(pen, "rgb(235 240 255 / {brightness * twinkle})")
  }
}

// The sun or the moon, with a halo, cut off at the horizon.
fn paint_orb(pen: Pen, at: Spot, radius: F64, color: Str) {
  if at.y > horizon { return }
  glow = pen.create_radial_gradient(at.x, at.y, 0, at.x, at.y, 8.0 * radius)
  glow.add_color_stop(0.12, "rgb({color})")
  glow.add_color_stop(0.13, "rgb({color} / 0.35)")
  glow.add_color_stop(0.4, "rgb({color} / 0.1)")
  glow.add_color_stop(1, "rgb({color} / 0)")
  pen.fill_style = glow
  pen.fill_rect(west, top, width, horizon - top)
}

fn paint_range(pen: Pen, seed: Int, height: F64, color: Str) {
  var ridge: List<Spot> = [Spot { x: west, y: horizon + 0.1 }]
  for i in 0..=114 {
    peak = 0.6 * rolling(i, 13, seed) + 0.3 * rolling(i, 5, seed + 10) + 0.1 * noise(i, seed + 20)
    ridge.push(Spot { x: west + width * F64(i) / 114.0, y: horizon - height * peak })
  }

  ridge.push(Spot { x: west + width, y: horizon + 0.1 })
  shape(pen, ridge)
  fill(pen, color)
}

// Noise that takes `period` steps to slope from one height to the next.
fn rolling(i: Int, period: Int, seed: Int) -> F64 {
  part = F64(i % period) / F64(period)
  noise(i / period, seed) * (1.0 - part) + noise(i / period + 1, seed) * part
}
