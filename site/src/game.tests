import random
import test_tabs
import ./pages {
  back_to_best, drawn_wind, logged, open_game, play, saved_game, stored_in, text_of, winds_of,
  written,
}
import ./rules/levels { numbered }
import ./rules/puzzle { Puzzle }

with test_tabs

type Move = change | look | take_back | finish | back_to_best | reload

// The model is the game's winds and the best's. Opening a tab is slow, so this
// takes a few long runs of moves.
test "whichever tab goes back to a night, both have the game and the best that its winds make" {
  set_time_limit(120s)
  var rng = random.new(each(0..2))
  var moves = Move.all.list() + Move.all.list() + List.filled(4, Move.change)
  rng.shuffle(edit moves)

  sketch = Puzzle(numbered[0].recipe)
  var winds = winds_of("W 5 | NNW 3 | WSW 3 | N 1 | N 1")
  var best = copy winds
  tabs = [saved_game(1, written(winds)), open_game(address: "/?pond=1")]
  tabs[0].click("Take back")
  _ = winds.pop()
  for move in moves {
    tab = tabs[rng.below(2)]
    night = rng.below(winds.size)
    drawn = if rng.chance(0.6) { sketch.answer.winds()[night] } else { drawn_wind(edit rng) }

    // A night that an earlier look left open is closed only in the tab that makes this move.
    tab.press("escape")
    match move {
      :change => {
        tab.press("{night + 1}")
        play(tab, [drawn])
        winds[night] = drawn
      }
      :look => {
        saved = stored_in(tab)
        tab.press("{night + 1}")
        tab.press("left")
        tab.type("Clock", "{rng.between(1, 50)}")
        expect stored_in(tab) == saved
      }
      :take_back => {
        tab.click("Take back")
        _ = winds.pop()
      }
      :finish => while winds.size < 5 {
        play(tab, [drawn])
        winds.push(drawn)
      }
      :back_to_best => if winds != best {
        tab.click(back_to_best)
        winds = best
      }
      :reload => tab.reload()
    }

    percent = sketch.score(winds)
    if (percent else 0) > (sketch.score(best) else 0) { best = winds }
    for either in tabs {
      expect logged(either) == written(winds)
      if either.is_visible("Leave it") { continue }
      expect text_of(either, "#score") == (percent.map(it => "{it}% match") else "")
      expect either.is_visible(back_to_best) == (winds != best)
    }
  }
}
