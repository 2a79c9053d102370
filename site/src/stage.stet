// The canvas that shows the pond, and its frame loop.
import browser
import icons { Icon }
import ./game
import ./paint/mood { Mood }
import ./paint/scene { Scene, paint_scene }
import ./rules/season { nights }

fn wanted_mood() -> Mood {
  if game.playback is some(playback) {
    ice = if playback.is_melting() { 0.0 } else { 1.0 }
    return Mood { daylight: playback.daylight(), ice, guides: 0.0 }
  }

  if game.season.is_over() {
    Mood { daylight: 1.0, water: 0.0, ice: 0.0, guides: 0.0 }
  } else {
    Mood {}
  }
}

fn animate(canvas: HTMLCanvasElement) {
  mud = document.create_element("canvas")
  var mood = wanted_mood(), clock = 0.0
  var last_frame = await Window.next_frame()
  loop {
    paint(canvas, mud, mood, clock)
    now = await Window.next_frame()

    // A hidden tab gets no frames, so a long gap counts as a short one.
    seconds = min(now - last_frame, 250.0) / 1000.0
    last_frame = now
    game.pass_time(seconds)
    mood = mood.eased_toward(wanted_mood(), seconds)
    if not Window.matches_media("(prefers-reduced-motion: reduce)") { clock += seconds }
  }
}

fn paint(canvas: HTMLCanvasElement, mud: HTMLCanvasElement, mood: Mood, seconds: F64) {
  pond = game.season.playa.pond
  traced = if game.is_tracing { game.sketched_stones[..] } else { [] }
  if game.playback is some(playback) {
    paint_scene(canvas, mud, Scene {
      pond,
      morning: playback.morning,
      lead: playback.lead(),
      traced,
      mood,
      seconds,
    })
  } else {
    paint_scene(canvas, mud, Scene {
      pond,
      morning: game.resting,
      lead: 0.0,
      traced,
      mood,
      seconds,
    })
  }
}

live title = match game.phase {
  :aiming => "Night {game.mornings_seen + 1} of {nights}"
  :watching => "Morning {game.mornings_seen + 1} of {nights}"
  :finished => "The pond has dried"
}

pub view Stage() {
  <div class="stage">
    <canvas
      id="pond"
      width="1"
      role="img"
      aria-label="The pond"
      on.mount={await animate(element)}
    ></canvas>
    <h2>{@title}</h2>
    if game.phase == :watching {
      <button class="skip small" on.click={game.skip()}>
        <Icon name={icons.fast_forward}/>"Skip"
      </button>
    }
  </div>
}
