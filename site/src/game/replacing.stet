// Replacing the whole game at one press, and undoing that.
part of game

// The way back to a game that has just been replaced, and what its offer says. A link's best
// displaces one that it ties, so the way back from a link has the best's winds too.
data Undo { notice: Text, winds: List<Wind>, best: List<Wind>? = none }

var undo: Undo? = none

// Puts another game in this one's place, saves it, and offers the way back if there is one.
// `preferred_best` takes the place of any best but a higher one.
fn replace_game(winds: [Wind], preferred_best: List<Wind>? = none, way_back: Undo? = none) {
  @season = season_of(winds)
  save_change(preferred_best: preferred_best)
  @undo = way_back
}

// Its ten seconds start afresh each time that the tab is shown.
task offer_to_undo {
  run while tab.visible
  restart on @undo

  notice = @undo?.notice else return
  is_pressed = await toasts.show_with_button(notice, "Undo")
  if @undo.take() is some(before) and is_pressed {
    // The earlier best wins a tie back, but a higher one that a link brought stays.
    replace_game(before.winds, preferred_best: before.best)
  }
}

pub fn start_over() {
  @next_aim = first_aim
  replace_game([], way_back: Undo { notice: "You've started over.", winds: @season.winds() })
}

// This is a step of its own, so that the winds are checked only when the best changes.
live saved_best = progress.best_at(@level.id)
live best_match = @saved_best.checked(@puzzle)

pub live offers_best = @playback is none
  and @opened is none
  and @best_match.winds is some(winds)
  and winds != @season.winds()

pub fn go_back_to_best() {
  if @offers_best and @best_match.winds is some(winds) {
    way_back = Undo { notice: "You're back at your best.", winds: @season.winds() }
    replace_game(winds, way_back: way_back)
  }
}
