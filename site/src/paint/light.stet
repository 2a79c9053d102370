// The colors of the hour. Daylight runs from 0 at night, through sunrise, to 1 at noon.
const sunrise = 0.4

// `progress` is how far the morning's drift has got, from 0 to 1.
pub fn daylight_at(progress: F64) -> F64 { sunrise + (1.0 - sunrise) * progress.powi(2) }

pub type Rgb = (F64, F64, F64)
pub data Shades { night: Rgb, dawn: Rgb, noon: Rgb }

pub fn Shades.at(self, daylight: F64, opacity: F64 = 1.0) -> Text {
  (from, to, part) = if daylight < sunrise {
    (@night, @dawn, daylight / sunrise)
  } else {
    (@dawn, @noon, (daylight - sunrise) / (1.0 - sunrise))
  }

  "rgb({mix(from.0, to.0, part)} {mix(from.1, to.1, part)} {mix(from.2, to.2, part)} / {opacity})"
}

fn mix(from: F64, to: F64, part: F64) -> Text { (from + (to - from) * part).to_fixed(0) }

// How dark it is, from 1 at night to 0 once the sun is up.
pub fn darkness(daylight: F64) -> F64 { max(1.0 - daylight / sunrise, 0.0) }

test "shades pass through dawn on their way to noon" {
  shades = Shades { night: (0, 0, 40), dawn: (200, 100, 40), noon: (100, 200, 240) }
  expect shades.at(0.2) == "rgb(100 50 40 / 1)"
  expect shades.at(0.7, opacity: 0.5) == "rgb(150 150 140 / 0.5)"
}
