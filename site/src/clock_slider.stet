// The slider that moves through an open night's morning.
import ./game
import ./rules/morning { Tick }
import ./rules/wind { ticks_a_morning }
import ./words { clock }

pub view ClockSlider(tick: Tick) {
  <div id="clock" class="clock">
    <time>{clock(tick)}</time>
    <input
      type="range"
      aria-label="Clock"
      aria-valuetext={clock(tick)}
      min="0"
      max={ticks_a_morning}
      value={tick}
      on.input={game.set_clock(value)}
      on.keydown={keep_arrows(event)}
    />
  </div>
}

// Anywhere else on the page, these keys aim the wind.
fn keep_arrows(event: KeyEvent) {
  if event.key.starts_with("Arrow") { event.stop_propagation() }
}
