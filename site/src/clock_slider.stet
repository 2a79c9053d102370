// The slider that moves through an open night's morning.
import ./game
import ./rules/morning { Tick }
import ./rules/wind { ticks_a_morning }
import ./words { clock }

// On a phone the logbook is further down the page, so pressing a night has to lead back up.
task bring_into_view {
  restart on game.opened_night

  if game.opened is none { return }
  await next_draw()
  Window.scroll_into_view("clock")
}

pub view ClockSlider(tick: Tick) {
  <div id="clock" class="clock">
    <time>{clock(tick)}</time>
    <input
      type="range"
      aria-label="Clock"
      aria-valuetext={clock(tick)}
      min="0"
      max={ticks_a_morning}
      value={tick}
      on.input={game.set_clock(value)}
      on.keydown={keep_arrows(event)}
    />
  </div>
}

// Anywhere else on the page, these keys aim the wind.
fn keep_arrows(event: KeyEvent) {
  if event.key.starts_with("Arrow") { event.stop_propagation() }
}
