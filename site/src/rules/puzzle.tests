import ./wind { Wind }

fn busy_recipe(seed: Int) -> Recipe {
  Recipe { seed, pebbles: 5, boulders: 2, bars: 1, unsketched: 3, climate: Climate { pieces: 4 } }
}

test "the ranger's winds match the sketch" {
  puzzle = Puzzle(busy_recipe(each(0..12)))
  marks = puzzle.marks(Season(puzzle.answer.playa, winds: puzzle.answer.winds()).stones())
  expect marks.map(mark => mark.name) == ["Diane", "Edith", "June", "Karen"]
  expect marks.all(mark => mark.likeness.is_perfect())
}

test "a hint gives tonight's heading, until a night has gone astray" {
  puzzle = Puzzle(busy_recipe(1))
  winds = puzzle.answer.winds()
  var season = Season(puzzle.answer.playa, winds: winds[..1])
  expect puzzle.hint(season) == some(:blow_toward(winds[1].heading))
  season.blow(Wind { ..winds[1], heading: winds[1].heading.turned(8) })
  season.blow(winds[2])
  expect puzzle.hint(season) == some(:went_astray(1))
  expect puzzle.hint(puzzle.answer) is none
}

fn score_with(puzzle: Puzzle, winds: [Wind]) -> Percent {
  score_of(puzzle.marks(Season(puzzle.answer.playa, winds: winds).stones()))
}

type Night = Int where 0 <= it < nights

test "a player who goes back to the night that a hint names can still match the sketch" (
  night: Night,
  mistake: Wind,
) {
  set_time_limit(120s)
  answer = List.filled_by(nights, i => Wind { heading: Heading.n.turned(5 * i), force: 2 + i })
  puzzle = Puzzle(Recipe { ..busy_recipe(1), winds: answer })
  var winds = copy answer
  winds[night] = mistake
  match puzzle.hint(Season(puzzle.answer.playa, winds: winds)) {
    some(:went_astray(named)) => {
      expect named == night and score_with(puzzle, winds) < 100
      expect score_with(puzzle, winds[..named].list() + answer[named..].list()) == 100
    }
    else => expect score_with(puzzle, winds) == 100
  }
}
