// Chooses the winds that the ranger saw, so that their trails make a good puzzle.
import random { Rng }
import ./morning { Morning }
import ./point { meter }
import ./season { Playa, Season, nights }
import ./stone { Stone }
import ./wind { Heading, Wind, compass_points, strongest }

const candidates_a_night = 6

// `sketched` lists the stones that the ranger will draw.
pub fn watch_season(edit rng: Rng, playa: Playa, sketched: [Int]) -> Season {
  var season = Season(playa)
  var heading = Heading.n.turned(rng.below(compass_points))
  for _ in 0..nights {
    var candidates = List<Wind>()
    for _ in 0..candidates_a_night { candidates.push(turning_from(edit rng, heading)) }
    wind = candidates.max_by(it => interest(season, it, sketched)) else panic("there are six")
    season.blow(wind)
    heading = wind.heading
  }

  season
}

// A trail that ran straight on, or straight back, would hide where one night ended.
fn turning_from(edit rng: Rng, heading: Heading) -> Wind {
  turn = rng.between(2, 5) * if rng.chance(0.5) { 1 } else { -1 }
  Wind { heading: heading.turned(turn), force: rng.between(2, strongest) }
}

// A good morning moves many sketched stones a fair way, onto fresh mud. It splits some ice, and
// piles up no stones.
fn interest(season: Season, wind: Wind, sketched: [Int]) -> Int {
  before = season.stones()
  var morning = season.dawn(season.mornings.size, wind)
  morning.finish(season.playa.pond)

  travel = sketched.sum(i => min(morning.stones[i].at.minus(before[i].at).length(), 9 * meter))
  outward = sketched.sum(i => from_start(morning.stones[i]) - from_start(before[i]))
  drama = if has_a_visible_split(morning) { 6 * meter } else { 0 }
  travel + outward / 3 + drama - 10 * meter * crowded_count(morning.stones)
}

fn from_start(stone: Stone) -> Int { stone.at.minus(stone.trail[0]).length() }

fn has_a_visible_split(morning: Morning) -> Bool { morning.splits.any(it => 5 <= it.tick <= 35) }

fn crowded_count(stones: [Stone]) -> Int {
  stones.count(stone => stones.count(other => other.at.is_within(4 * meter, stone.at)) > 1)
}
