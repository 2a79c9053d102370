// The canvas that shows the pond, and its frame loop.
import browser
import icons { Icon }
import ./game
import ./paint/frame
import ./paint/light { daylight_at }
import ./paint/mood { Mood }
import ./paint/scene { Scene, paint_scene }
import ./rules/point { Point, meter }
import ./rules/season { nights }
import ./rules/wind { Wind, ticks_a_morning, wind_along }

// The tick at which an open night's clock is holding its morning still.
live held_tick = if game.opened is some(opened) and opened.tick > 0 {
  some(opened.tick)
} else {
  none
}

fn wanted_mood() -> Mood {
  if game.playback is some(playback) {
    ice = if playback.is_melting() { 0.0 } else { 1.0 }
    return Mood { daylight: playback.daylight(), ice, guides: 0.0 }
  }

  if @held_tick is some(tick) {
    Mood { daylight: daylight_at(F64(tick) / F64(ticks_a_morning)) }
  } else if game.phase == :finished {
    Mood { daylight: 1.0, water: 0.0, ice: 0.0, guides: 0.0 }
  } else {
    Mood {}
  }
}

fn animate(canvas: HTMLCanvasElement) {
  mud = document.create_element("canvas")
  var mood = wanted_mood(), clock = 0.0
  var last_frame = await Window.next_frame()
  loop {
    paint(canvas, mud, mood, clock)
    now = await Window.next_frame()

    // A hidden tab gets no frames, so a long gap counts as a short one.
    seconds = min(now - last_frame, 250.0) / 1000.0
    last_frame = now
    game.pass_time(seconds)
    mood = mood.eased_toward(wanted_mood(), seconds)
    is_still = @held_tick is not none or Window.matches_media("(prefers-reduced-motion: reduce)")
    if not is_still { clock += seconds }
  }
}

live strays = if game.phase == :finished {
  game.marks.flat_map(mark => copy mark.strays)
} else {
  []
}

fn paint(canvas: HTMLCanvasElement, mud: HTMLCanvasElement, mood: Mood, seconds: F64) {
  paint_scene(canvas, mud, Scene {
    pond: game.season.playa.pond,
    morning: game.playback?.morning else game.on_the_clock else game.resting,
    lead: game.playback?.lead() else 0.0,
    traced: if game.is_tracing { game.sketched_stones[..] } else { [] },
    strays: @strays,
    mood,
    seconds,
  })
}

data Drag { pointer: Int, from: Point, aim_before: Wind }

var drag: Drag? = none

// Each night has its own aim, so a drag that began on one mustn't go on to aim another.
task drop_the_drag {
  restart on game.opened_night

  @drag = none
}

// A drag that's shorter than this is taken for a click.
const shortest_drag = 3 * meter / 2

fn point_under(event: PointerEvent) -> Point {
  scale = frame.width * F64(meter) / event.width
  Point { x: (event.x * scale).to_int_clamped(), y: (event.y * scale).to_int_clamped() }
}

fn start_drag(event: PointerEvent) {
  if @drag is some(drag) and drag.pointer != event.id { return }
  if event.button != 0 or game.phase != :aiming { return }
  @drag = Drag { pointer: event.id, from: point_under(event), aim_before: game.aim }
}

fn move_drag(event: PointerEvent) {
  if @drag is some(drag) and drag.pointer == event.id {
    arrow = point_under(event).minus(drag.from)
    game.set_aim(if arrow.length() < shortest_drag { drag.aim_before } else { wind_along(arrow) })
  }
}

fn end_drag(event: PointerEvent) {
  if @drag?.pointer == event.id { @drag = none }
}

fn cancel_drag(event: PointerEvent) {
  if @drag is some(drag) and drag.pointer == event.id { game.set_aim(drag.aim_before) }
  end_drag(event)
}

live title = match game.phase {
  :aiming => "Night {game.mornings_seen + 1} of {nights}"
  :watching => "Morning {game.mornings_seen + 1} of {nights}"
  :finished => "The pond has dried"
}

pub view Stage() {
  <div class="stage">
    <canvas
      id="pond"
      width="1"
      role="img"
      aria-label="The pond"
      class.aiming={game.phase == :aiming}
      on.pointerdown={start_drag(event)}
      on.pointermove={move_drag(event)}
      on.pointerup={end_drag(event)}
      on.pointercancel={cancel_drag(event)}
      on.mount={await animate(element)}
    ></canvas>
    <h2>{@title}</h2>
    if game.is_untouched {
      <p class="coaching">"Drag on the pond to aim tonight's wind"</p>
    }
    if game.phase == :watching {
      <button class="skip small" on.click={game.skip()}>
        <Icon name={icons.fast_forward}/>"Skip"
      </button>
    }
  </div>
}
