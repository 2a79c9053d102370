// A dial that shows the wind, and aims it from its middle.
import ./game
import ./rules/point { Point }
import ./rules/wind { Heading, drift_per_force, wind_along }

// The dial is 120 units wide, and its needle grows by this many for each unit of force.
const size = 120.0
const ring_gap = 7

fn aim_at(event: PointerEvent) {
  scale = size / event.width * F64(drift_per_force) / F64(ring_gap)
  east = ((event.x - event.width / 2.0) * scale).to_int_clamped()
  south = ((event.y - event.height / 2.0) * scale).to_int_clamped()
  game.set_aim(wind_along(Point { x: east, y: south }))
}

pub fn degrees(heading: Heading) -> F64 { 22.5 * F64(Int(heading)) }

pub view Compass() {
  var is_held = false
  live tip = -ring_gap * game.wind.force

  <svg
    id="compass"
    viewBox="-60 -60 120 120"
    aria-hidden="true"
    on.pointerdown={
      @is_held = event.button == 0
      if @is_held { aim_at(event) }
    }
    on.pointermove={if @is_held { aim_at(event) }}
    on.pointerup={@is_held = false}
    on.pointercancel={@is_held = false}
  >
    <circle class="face" r="59"/>
    for force in 1..=6 {
      <circle class="ring" class.lit={force == game.wind.force} r={ring_gap * force}/>
    }
    for heading in Heading.all {
      if Int(heading) % 4 == 0 {
        <text x={heading.step(51).x} y={heading.step(51).y}>{heading.label}</text>
      } else {
        <path class="tick" d="M0 -49v-5" transform="rotate({degrees(heading)})"/>
      }
    }
    <path
      class="needle"
      d="M0 0V{@tip}m-5 6l5 -6l5 6"
      transform="rotate({degrees(game.wind.heading)})"
    />
  </svg>
}
