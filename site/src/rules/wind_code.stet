// A short code for a list of winds, for saved games and links. It doesn't give them away at a
// glance.
import ./wind { Heading, Wind, compass_points, strongest }

const wind_count = compass_points * strongest

// Each wind takes two base-36 digits.
const digits_a_wind = 2

fn number_of(wind: Wind) -> Int { (wind.force - 1) * compass_points + Int(wind.heading) }

fn wind_numbered(number: Int) -> Wind? {
  if not (0 <= number < wind_count) { return none }
  Wind { heading: Heading.all[number % compass_points], force: number / compass_points + 1 }
}

pub fn encode(winds: [Wind]) -> Text {
  winds.map(wind => number_of(wind).to_radix(36, width: digits_a_wind)).join("")
}

pub fn decode(code: Str) -> List<Wind>? {
  if code.size % digits_a_wind != 0 { return none }
  var winds = List<Wind>()
  for digits in code.bytes.chunks(digits_a_wind) {
    winds.push(try wind_numbered(36 * (try digits[0].to_digit(36)) + (try digits[1].to_digit(36))))
  }

  winds
}

expect encode([Wind { heading: :n, force: 1 }, Wind { heading: :nnw, force: 6 }]) == "002n"
expect decode(each("0", "2o", "-1", "é", "00 0")) is none

test "a code reads back as its winds" (winds: List<Wind>) { expect decode(encode(winds)) == winds }
