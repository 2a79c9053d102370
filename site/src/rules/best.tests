import ./levels { numbered }
import ./wind_code

fn winds_in(code: Str) -> List<Wind> { wind_code.decode(code) else [] }

// These are games on the first pond. The last has only four nights.
table Game | code: Str    | score: Int? {
  close    | "241b171b26" | 85
  as_close | "241b171b2n" | 85
  closer   | "241b171b24" | 99
  short    | "241b171b"   | none
}

test "the best is the first game with the top score, unless an old save's score is higher" {
  set_time_limit(120s)
  puzzle = Puzzle(numbered[0].recipe)
  old_score = Percent.of(each(-1, 85, 90))
  games = [Game.all[each(0..4)], Game.all[each(0..4)]]
  var best = Best(puzzle, old_score, none)
  for game in games { best.count(puzzle, winds_in(game.code)) }

  top = max(old_score else -1, games.filter_map(game => game.score).max() else -1)
  expect (best.score else -1) == top
  expect best.winds == games.first_where(game => game.score == top).map(it => winds_in(it.code))
}

test "saved winds are kept only if they're five that make the saved score" {
  puzzle = Puzzle(numbered[0].recipe)
  expect Best(puzzle, 85, winds_in("241b171b2n")).winds == winds_in("241b171b2n")
  for code in ["241b171b24", "241b171b", "241b171b2n00", ""] {
    best = Best(puzzle, 85, winds_in(code))
    expect best.score == 85 and best.winds is none
  }
}

test "a best that's carried in takes the place of any but a higher one" {
  puzzle = Puzzle(numbered[0].recipe)
  (here, carried, kept) = each(
    (Game.short, Game.close, Game.close),
    (Game.close, Game.closer, Game.closer),
    (Game.close, Game.as_close, Game.as_close),
    (Game.closer, Game.close, Game.closer),
    (Game.close, Game.short, Game.close),
  )
  var best = Best(puzzle, none, none)
  best.count(puzzle, winds_in(here.code))
  best.prefer(puzzle, winds_in(carried.code))
  expect best.score == kept.score and best.winds == winds_in(kept.code)
}

test "a higher best stays though it has no winds" {
  puzzle = Puzzle(numbered[0].recipe)
  var best = Best(puzzle, 86, none)
  best.prefer(puzzle, winds_in(Game.close.code))
  expect best.score == 86 and best.winds is none
}

test "a best adopts the game that was left with it only if it has no winds, and loses no score" {
  puzzle = Puzzle(numbered[0].recipe)
  (had, left, kept) = each<(Game, Game, Game?)>(
    (Game.short, Game.close, Game.close),
    (Game.short, Game.closer, Game.closer),
    (Game.short, Game.short, none),
    (Game.close, Game.closer, Game.close),
  )
  var best = Best(puzzle, 85, winds_in(had.code))
  best.adopt(puzzle, winds_in(left.code))
  expect best.score == (kept?.score else 85) and best.winds == kept.map(it => winds_in(it.code))
}
