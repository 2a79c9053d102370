// Saved games and links hold only a pond's id and some winds, so they mean what they did only if
// that pond, and the trails that those winds leave on it, stay the same to the millimeter. If one
// of these tests fails, a change has altered games that people have saved or shared. So don't just
// paste in the new fingerprint.
import codec
import sha256
import ./levels { find_level }
import ./outline { Outline }
import ./point { Point }
import ./puzzle { Puzzle, Recipe }
import ./season { Playa, Season }
import ./stone { Stone }
import ./wind { Heading, Wind }
import ./wind_code

fn fingerprint(parts: [Text]) -> Text { codec.hex(sha256.sha256(parts.join("\n"))[..4]) }

fn spell_points(points: [Point]) -> Text { points.map(it => "{it.x},{it.y}").join(" ") }

fn spell_outlines(outlines: [Outline]) -> Text {
  outlines.map(it => spell_points(it.corners)).join(";")
}

fn spell_stones(stones: [Stone]) -> Text {
  stones.map(stone => "{stone.name} {stone.weight} {spell_points(stone.trail)}").join(";")
}

fn spell_playa(playa: Playa) -> Text {
  ice = playa.ice.map(night => "{night.strength} {spell_outlines(night.sheets)}").join("/")
  land = "{spell_points(playa.pond.shore.corners)}/{spell_outlines(playa.pond.bars)}"
  "{land}/{spell_stones(playa.stones)}/{ice}"
}

fn spell_sketch(puzzle: Puzzle) -> Text {
  spell_stones(puzzle.sketched.map(i => copy puzzle.answer.stones()[i]))
}

fn recipe_of(id: Str) -> Recipe { find_level(id)?.recipe else panic("there's no such pond") }

// Giving a pond no winds saves the ranger's search for some.
fn playa_of(id: Str) -> Playa {
  Puzzle(Recipe { ..recipe_of(id), winds: some([]) }).answer.playa
}

// The first is of the shore, the bars, the stones and each night's ice. The second is of the
// sketch.
fn fingerprints_of(id: Str) -> (Text, Text) {
  puzzle = Puzzle(recipe_of(id))
  (fingerprint([spell_playa(puzzle.answer.playa)]), fingerprint([spell_sketch(puzzle)]))
}

test fingerprints_of {
  "1"                 => ("f24f5edd", "2005fb88")
  "2"                 => ("03b1d6c1", "0412ff4b")
  "3"                 => ("01e759bd", "b0e44243")
  "4"                 => ("537fe699", "b8883152")
  "5"                 => ("c207793d", "3e84dade")
  "6"                 => ("d41f49a4", "a6a4d3dc")
  "7"                 => ("aec9e49f", "27cbeaa4")
  "8"                 => ("7e5da216", "655e310e")
  "wild-0"            => ("901f8ff8", "db17e786")
  "wild-7"            => ("c9e3dfca", "d69b2d69")
  "wild-999999"       => ("ba3c8bf2", "62b5c813")
  "2027-01-09"        => ("f6fe51d9", "7b7c7cda")
  "2100-12-31"        => ("b634bcf2", "13087edb")
  "7.1g272c0h11"      => ("aec9e49f", "50c996fc")
  "wild-7.2n0015281a" => ("c9e3dfca", "2f362d2c")
}

// A wild pond's recipe depends on its number's remainders by 2, 3 and 5.
test "none of the 30 kinds of wild pond changes" {
  expect fingerprint(List.filled_by(30, number => spell_playa(playa_of("wild-{number}"))))
    == "1d41144a"
}

// A player can blow winds that no ranger did. These 20 games use each of the 96, in an order that
// mixes their headings and forces.
fn trails_of_every_wind(id: Str) -> Text {
  playa = playa_of(id)
  winds =
    List.filled_by(100, i => Wind { heading: Heading.n.turned(7 * i), force: 1 + (i + i / 48) % 6 })
  expect Set.of(winds).size == 96
  fingerprint(
    List.filled_by(20, i => spell_stones(Season(playa, winds: winds[5 * i..5 * i + 5]).stones()))
  )
}

test "the trails that other winds leave don't change" {
  set_time_limit(120s)
  expect trails_of_every_wind("5") == "896c111a"
  expect trails_of_every_wind("8") == "26814268"
}

test "each wind's code doesn't change" {
  headings = "N NNE NE ENE E ESE SE SSE S SSW SW WSW W WNW NW NNW".words().list()
  digits = "0123456789abcdefghijklmnopqrstuvwxyz"
  number = each(0..96)
  code = "{Char(digits[number / 36])}{Char(digits[number % 36])}"
  heading =
    Heading.all.first_where(it => it.label == headings[number % 16]) else panic("no heading")
  coded = Wind { heading, force: 1 + number / 16 }
  expect wind_code.encode([coded]) == code and wind_code.decode(code) == some([coded])
}
