import random
import ./fixtures { distance_to_edge }
import ./landscape { new_pond, new_stones }
import ./levels { find_level }
import ./morning { Morning }
import ./puzzle { Puzzle, Recipe }
import ./wind { Wind }
import ./wind_code

test "sheets start afloat, and none overlaps another" (seed: u32) {
  var rng = random.new(seed)
  pond = new_pond(edit rng, 2)
  ice = freeze(edit rng, pond, Climate { pieces: 7, melted: 2 })
  expect 1 <= ice.sheets.size <= 5
  for i, sheet in ice.sheets {
    expect not pond.grounds(sheet)
    expect not ice.sheets[..i].any(it => it.has_a_corner_of(sheet) or sheet.has_a_corner_of(it))
  }
}

// A stone that's right beside a crack can be a few centimeters outside its piece.
fn is_touching(sheet: Outline, at: Point) -> Bool {
  sheet.contains(at) or distance_to_edge(sheet, at) <= 100.0
}

fn expect_a_natural_drift(take morning: Morning, pond: Pond) {
  while not morning.is_over() {
    held_before = copy morning.holders
    morning.advance(pond)
    for index, stone in morning.stones {
      if held_before[index] is not none and morning.holders[index] is none {
        expect morning.splits.last_where(it => it.stone == index)?.tick == morning.tick - 1
      }

      // The morning's report names a stone as aground, once, just when its sheet is.
      is_stranded = morning.holders[index] is not none and morning.pusher_of(index) is none
      times_logged = morning.groundings.count(it => it.stones.has(index))
      expect times_logged == if is_stranded { 1 } else { 0 }

      sheet = morning.pusher_of(index) else continue
      expect is_touching(morning.sheets[sheet].outline, stone.at)
      expect pond.shore.contains(stone.at) and not pond.bars.any(bar => bar.contains(stone.at))
    }
  }
}

test "on real ice, a stone moves in its sheet and in the water, until it splits the ice" (
  seed: u32,
  wind: Wind,
) {
  set_time_limit(120s)
  var rng = random.new(seed)
  pond = new_pond(edit rng, 2)
  ice = freeze(edit rng, pond, Climate { pieces: 5, melted: 1, strength: 40 })
  expect_a_natural_drift(Morning(new_stones(edit rng, 8, 3), ice, wind), pond)
}

// The morning that the last of these winds begins, on the pond that has this id.
fn last_dawn(id: Str, code: Str) -> (Morning, Pond) {
  level = find_level(id) else panic("there's no such pond")
  winds = wind_code.decode(code) else panic("those aren't winds")
  night = winds.size - 1
  season = Puzzle(Recipe { ..level.recipe, winds: winds[..night].list() }).answer
  (season.dawn(night, winds[night]), season.playa.pond)
}

// A search of 800,000 mornings found these, in each of which a stone is just outside the narrow tip
// of its piece.
test "a stone at the very tip of a piece is still pushed" {
  (id, code) =
    each(("5", "1n242a1a23"), ("8", "132m"), ("wild-344", "1m20"), ("wild-620", "20112g10"))
  (morning, pond) = last_dawn(id, code)
  expect_a_natural_drift(morning, pond)
}

// The same search found this splinter, whose step in tick 44 would take it right over a bar's
// corner.
test "a splinter of ice doesn't hop onto a bar" {
  (dawn, pond) = last_dawn("7", "16172n")
  var morning = dawn
  while morning.tick < 45 { morning.advance(pond) }
  splinter = morning.sheets.first_where(sheet => sheet.outline.area() == 15_230_901)
  expect splinter?.is_aground == true
}
