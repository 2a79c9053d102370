// A plain model of a pond's game and its best score, for tests that make drawn moves.
import random
import test_tabs { BrowserTab }
import ./pages { drawn_wind, play }
import ./rules/levels { numbered }
import ./rules/puzzle { Puzzle }
import ./rules/wind { Wind }

pub data Game { pond: Int, winds: List<Wind> = [], best: Int? = none }

pub fn Game.set_winds(edit self, take winds: List<Wind>) {
  if winds.size == 5 and Puzzle(numbered[@pond - 1].recipe).score(winds) is some(score) {
    @best = max(score, @best else 0)
  }

  @winds = winds
}

// Plays a night, takes one back or starts over.
pub fn Game.move(edit self, tab: BrowserTab, edit rng: random.Rng) {
  if @winds.is_empty() or (@winds.size < 5 and rng.chance(0.7)) {
    wind = drawn_wind(edit rng)
    play(tab, [wind])
    @set_winds(@winds + [wind])
  } else if @winds.size == 5 and rng.chance(0.5) {
    tab.click("Start over")
    @set_winds([])
  } else {
    tab.click("Take back")
    @set_winds(@winds[..@winds.size - 1].list())
  }
}

pub fn bests_of(games: [Game]) -> Text {
  games.filter_map(game => game.best.map(best => "{best}%")).join(" | ")
}
