import ./likeness { Percent }
import ./puzzle { Puzzle }
import ./wind { Wind }

// A pond's best match. The first version saved only its score, so it may have no winds.
pub type Best { pub readonly score: Percent?, pub readonly winds: List<Wind>? }

spec fn winds_make_the_score(best: Best, puzzle: Puzzle) -> Bool {
  if best.winds is some(winds) { best.score is not none and puzzle.score(winds) == best.score }
}

// A save can be damaged, so its winds are believed only if they make its score.
pub fn Best.new(puzzle: Puzzle, score: Percent?, winds: List<Wind>?) -> Best {
  claim result.score == score and winds_make_the_score(result, puzzle)
  claim result.winds
    == if winds is some(kept) and score is not none and puzzle.score(kept) == score {
      winds
    } else {
      none
    }

  is_sound = winds is some(kept) and score is not none and puzzle.score(kept) == score
  Best { score, winds: if is_sound { winds } else { none } }
}

// Takes account of a game, which may not be finished.
pub fn Best.count(edit self, puzzle: Puzzle, winds: [Wind]) {
  // A best score never falls, and the winds that are kept with it make that score.
  claim if old @score is some(before) { @score is some(now) and now >= before }
  claim if winds_make_the_score(old self, puzzle) { winds_make_the_score(self, puzzle) }

  // A finished game takes its place by beating it, or by equaling one that has no winds.
  claim match puzzle.score(winds) {
    some(score)
      if old @score is none
        or score > (old @score else 0)
        or (score == old @score and old @winds is none) =>
          @score == score and @winds is some(kept) and kept == winds
    else => self == old self
  }

  score = puzzle.score(winds) else return
  if @score is some(best) and (score < best or (score == best and @winds is not none)) { return }
  self = Best { score, winds: winds.list() }
}

// The first version kept no winds with a best, but the game that it left may have them.
pub fn Best.adopt(edit self, puzzle: Puzzle, left_winds: [Wind]) {
  claim if old @score is some(before) { @score is some(now) and now >= before }
  claim if winds_make_the_score(old self, puzzle) { winds_make_the_score(self, puzzle) }
  claim if old @winds is not none { self == old self }

  if @winds is none { @count(puzzle, left_winds) }
}

// Takes the best match that came with a link, or the one that a link displaced. Unlike a game
// that's played here, it wins a tie.
pub fn Best.prefer(edit self, puzzle: Puzzle, winds: [Wind]) {
  // A link can't cost the player a best score, or leave winds that don't make it.
  claim if old @score is some(before) { @score is some(now) and now >= before }
  claim if winds_make_the_score(old self, puzzle) { winds_make_the_score(self, puzzle) }

  claim match puzzle.score(winds) {
    some(score) if score >= (old @score else 0) =>
      @score == score and @winds is some(kept) and kept == winds
    else => self == old self
  }

  score = puzzle.score(winds) else return
  if @score is some(best) and score < best { return }
  self = Best { score, winds: winds.list() }
}
