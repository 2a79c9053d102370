// The parts of the picture that fade from one state to another. Each runs from 0 to 1.
pub data Mood { daylight: F64 = 0.0, water: F64 = 1.0, ice: F64 = 1.0, guides: F64 = 1.0 }

pub fn Mood.eased_toward(self, target: Mood, seconds: F64) -> Mood {
  Mood {
    daylight: approach(@daylight, target.daylight, 0.9 * seconds),
    water: approach(@water, target.water, 0.6 * seconds),
    ice: approach(@ice, target.ice, 1.2 * seconds),
    guides: approach(@guides, target.guides, 3.0 * seconds),
  }
}

fn approach(value: F64, target: F64, most: F64) -> F64 { target.clamp(value - most, value + most) }

test "a mood arrives at its target, and doesn't overshoot" {
  noon = Mood { daylight: 1.0, water: 0.0, ice: 0.0, guides: 0.0 }
  expect Mood {}.eased_toward(noon, 0.5)
    == Mood { daylight: 0.45, water: 0.7, ice: 0.4, guides: 0.0 }
  expect Mood {}.eased_toward(noon, 9.0) == noon
}
