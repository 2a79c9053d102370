import random
import ./frost { Climate, freeze }
import ./landscape { new_pond, new_stones }
import ./likeness { Likeness, Percent, compare, follows, overall, strays }
import ./point { Point }
import ./ranger { watch_season }
import ./season { Playa, Season, nights, winds_settle_a_season }
import ./stone { Stone }
import ./wind { Heading, Wind }

// The ranger draws every stone but the first `unsketched` pebbles.
pub data Recipe {
  seed: Int,
  pebbles: Int,
  boulders: Int = 0,
  bars: Int = 0,
  unsketched: Int = 0,
  climate: Climate,
  // A friend's winds, to sketch in place of the ranger's own.
  winds: List<Wind>? = none,
}

// The sketch is drawn from a season that really happened, so it can always be matched.
pub data Puzzle { answer: Season, sketched: List<Int> }

pub fn Puzzle.new(recipe: Recipe) -> Puzzle {
  // A challenge's sketch is made by the winds in its link.
  claim if recipe.winds is some(winds) and winds.size == nights { result.answer.winds() == winds }

  var rng = random.new(recipe.seed)
  pond = new_pond(edit rng, recipe.bars)
  stones = new_stones(edit rng, recipe.pebbles, recipe.boulders)
  ice = List.filled_by(nights, _ => freeze(edit rng, pond, recipe.climate))
  sketched = List.filled_by(stones.size - recipe.unsketched, i => recipe.unsketched + i)
  playa = Playa { pond, stones, ice }
  answer = if recipe.winds is some(winds) {
    Season(playa, winds: winds)
  } else {
    watch_season(edit rng, playa, sketched)
  }

  Puzzle { answer, sketched }
}

pub fn Puzzle.sketched_trail(self, stone: Int) -> [Point] { @answer.stones()[stone].trail }

pub data Mark { key name: Text, likeness: Likeness, strays: List<Point> }

// A mark for each stone that's in the sketch.
pub fn Puzzle.marks(self, stones: [Stone]) -> List<Mark> {
  claim result.size == @sketched.size

  // Each trail is marked against its own stone's line.
  claim every at, i in @sketched {
    (trail, line) = (stones[i].trail, @answer.stones()[i].trail)
    result[at].name == stones[i].name
      and result[at].likeness == compare(trail, line)
      and result[at].likeness.is_perfect() == (follows(trail, line) and follows(line, trail))
  }

  @sketched.map(i => Mark {
    name: stones[i].name,
    likeness: compare(stones[i].trail, @sketched_trail(i)),
    strays: strays(stones[i].trail, @sketched_trail(i)),
  })
}

pub fn score_of(marks: [Mark]) -> Percent {
  claim (result == 100) == every mark in marks { mark.likeness.is_perfect() }

  overall(marks.map(mark => mark.likeness)).percent()
}

// Only a game of five nights has a score.
pub fn Puzzle.score(self, winds: [Wind]) -> Percent? {
  claim (result is none) == (winds.size != 5)

  if winds.size != nights { return none }
  score_of(@marks(Season(@answer.playa, winds: winds).stones()))
}

// The score that's kept with some winds is the one in the verdict, however the game was reached.
pub proof fn winds_settle_a_score(puzzle: Puzzle, season: Season) {
  require season.playa == puzzle.answer.playa and season.is_over()
  claim if puzzle.score(season.winds()) returns score
      and puzzle.marks(season.stones()) returns marks {
    score == score_of(marks)
  }

  winds_settle_a_season(season, Season(puzzle.answer.playa, winds: season.winds()))
}

// Whoever blows the winds that made a sketch scores 100%.
pub proof fn can_be_matched(puzzle: Puzzle, season: Season) {
  require season.playa == puzzle.answer.playa and season.winds() == puzzle.answer.winds()
  claim if puzzle.marks(season.stones()) returns marks { score_of(marks) == 100 }

  winds_settle_a_season(season, puzzle.answer)
}

// Nights count from 0.
pub type Hint = went_astray(night: Int) | blow_toward(Heading)

// Several winds can leave much the same trails, as when all the ice grounds. So a night has only
// gone astray if the ranger's later winds can no longer give a perfect match.
pub fn Puzzle.hint(self, season: Season) -> Hint? {
  // It never names a night that hasn't been played, or a heading that isn't the ranger's.
  claim match result {
    some(:went_astray(night)) => 0 <= night < season.mornings.size
    some(:blow_toward(heading)) =>
      @answer.mornings.get(season.mornings.size)?.wind.heading == heading
    none => season.mornings.size >= @answer.mornings.size
  }

  winds = season.winds()
  var sound = winds.size
  while sound > 0 and not @can_be_finished(winds[..sound]) { sound -= 1 }
  if sound < winds.size { return :went_astray(sound) }
  tonight = try @answer.mornings.get(sound)
  :blow_toward(tonight.wind.heading)
}

fn Puzzle.can_be_finished(self, winds: [Wind]) -> Bool {
  finished = Season(@answer.playa, winds: winds.list() + @answer.winds()[winds.size..].list())
  @marks(finished.stones()).all(mark => mark.likeness.is_perfect())
}
