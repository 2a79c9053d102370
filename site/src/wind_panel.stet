// The controls for tonight's wind.
import icons { Icon }
import ./clock_slider { ClockSlider }
import ./compass { Compass }
import ./game
import ./rules/morning { Morning }
import ./rules/point { meter }
import ./rules/wind { strongest }
import ./words { ice_forecast, load_forecast }

pub view WindPanel() {
  live is_locked = game.phase != :aiming

  <section class="panel wind" aria-label="Tonight's wind">
    if game.opened is some(opened) { <ClockSlider tick={opened.tick}/> }
    <Compass key={game.opened_night}/>
    <div class="steppers">
      <div class="stepper">
        <button class="icon" aria-label="Turn left" disabled={@is_locked} on.click={game.turn(-1)}>
          <Icon name={icons.rotate_ccw}/>
        </button>
        <output id="heading">
          <b>"Toward {game.wind.heading.label}"</b><small>{game.wind.heading.words}</small>
        </output>
        <button class="icon" aria-label="Turn right" disabled={@is_locked} on.click={game.turn(1)}>
          <Icon name={icons.rotate_cw}/>
        </button>
      </div>
      <div class="stepper">
        <button
          class="icon"
          aria-label="Weaker"
          disabled={@is_locked or game.wind.force == 1}
          on.click={game.strengthen(-1)}
        >
          <Icon name={icons.minus}/>
        </button>
        <output id="force">
          <b>"Force {game.wind.force}"</b><small>"drifts {game.wind.drift() / meter} m"</small>
        </output>
        <button
          class="icon"
          aria-label="Stronger"
          disabled={@is_locked or game.wind.force == strongest}
          on.click={game.strengthen(1)}
        >
          <Icon name={icons.plus}/>
        </button>
      </div>
    </div>
    <div class="actions">
      // This isn't disabled outright, so that it keeps the focus from one night to the next.
      <button class="primary blow" aria-disabled={@is_locked} on.click={game.blow()}>
        <Icon name={icons.wind}/>"Let it blow"
      </button>
      if game.opened is not none {
        <button on.click={game.leave_night()}><Icon name={icons.x}/>"Leave it"</button>
      }
    </div>
    if game.phase == :aiming { <Forecast dawn={game.resting}/> }
  </section>
}

view Forecast(dawn: Morning) {
  <div class="forecast">
    <p>{ice_forecast(dawn)}</p>
    for i, stone in dawn.stones key i {
      if not stone.is_boulder() { continue }
      <p class.splits={dawn.holders[i] is not none and dawn.first_overload(i) is not none}>
        <b>{stone.name}</b> " {load_forecast(dawn, i)}"
      </p>
    }
  </div>
}
