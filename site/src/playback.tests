import ./rules/frost { Climate }
import ./rules/puzzle { Puzzle, Recipe }

test "at any frame rate, what's shown ends just as the mornings did" {
  recipe = Recipe { seed: 3, pebbles: 6, boulders: 2, bars: 2, climate: Climate { pieces: 4 } }
  season = Puzzle(recipe).answer
  frame = each(0.007, 0.016, 0.25)
  var playback = Playback(season, 3), shown = Set<Int>()
  while playback.play(frame, season) {
    shown.add(playback.night)
    expect 0.0 <= playback.lead() < 1.0
    if playback.is_melting() { expect playback.morning == season.mornings[playback.night] }
  }

  expect shown == Set.of([3, 4])
}
