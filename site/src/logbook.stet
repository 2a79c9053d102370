// The five nights' winds, and a line about what has just happened.
import icons { Icon }
import ./compass { degrees }
import ./game
import ./rules/season { nights }
import ./words { advice, report }

live status = if game.hint is some(hint) {
  advice(hint)
} else if game.playback is some(playback) {
  "The sun is up, and the wind blows toward the {playback.morning.wind.heading.words}."
} else if not game.season.mornings.is_empty() {
  night = game.opened_night else (game.season.mornings.size - 1)
  "Morning {night + 1}: {report(game.season.stones_after(night), game.season.mornings[night])}"
} else {
  "You have five winds to make the trails in the ranger's sketch. Point the arrows along the first stretch of the lines, and let it blow."
}

pub view Logbook() {
  <section class="logbook" aria-label="Logbook">
    <ol>
      for night in 0..nights { <Night night={night}/> }
    </ol>
    <button disabled={not game.can_take_back} on.click={game.take_back()}>
      <Icon name={icons.undo_2}/>"Take back"
    </button>
    <button disabled={not game.has_hint} on.click={game.ask_for_hint()}>
      <Icon name={icons.lightbulb}/>"Hint"
    </button>
    <footer>
      <p id="status" role="status" class.hint={game.hint is not none}>{@status}</p>
      if game.hint is some(:went_astray(night)) {
        <button on.click={game.open_night(night)}>
          <Icon name={icons.history}/>"Open night {night + 1}"
        </button>
      }
      if game.offers_best {
        <button on.click={game.go_back_to_best()}>
          <Icon name={icons.trophy}/>"Back to my best"
        </button>
      }
    </footer>
  </section>
}

view Night(night: Int) {
  <li
    aria-current={if night == game.mornings_seen { "step" }}
    class.open={night == game.opened_night}
  >
    if game.season.mornings.get(night)?.wind is some(wind) {
      <button class="plain" on.click={game.open_night(night)}>
        <small>"Night {night + 1}"</small> " "
        <b>
          <svg viewBox="-8 -8 16 16" aria-hidden="true">
            <path d="M0 6V-6m-4 4l4 -4l4 4" transform="rotate({degrees(wind.heading)})"/>
          </svg>
          "{wind.heading.label} {wind.force}"
        </b>
      </button>
    } else {
      <small>"Night {night + 1}"</small>
    }
  </li>
}
