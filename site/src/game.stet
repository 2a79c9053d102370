// The game that's being played.
import ./playback { Playback }
import ./rules/frost { Climate }
import ./rules/puzzle { Puzzle, Recipe }
import ./rules/season { Season }
import ./rules/wind { Wind, strongest }

pub var puzzle = Puzzle(Recipe {
  seed: 3,
  pebbles: 6,
  boulders: 2,
  bars: 2,
  climate: Climate { pieces: 5, melted: 1 },
})

pub var season = Season(@puzzle.answer.playa)
pub var aim = Wind { heading: :e, force: 2 }

// Whether the sketch is laid over the pond.
pub var is_tracing = true

// A morning is added to the season as soon as its wind blows, and this only shows it. So skipping
// or interrupting the playback can't change how it ends.
pub var playback: Playback? = none

pub type Phase = aiming | watching | finished

pub live phase: Phase = if @playback is not none {
  :watching
} else if @season.is_over() {
  :finished
} else {
  :aiming
}

pub live sketched_stones = @puzzle.sketched.map(i => copy @puzzle.answer.stones()[i])

// How many mornings the player has seen to their end.
pub live mornings_seen = @playback?.night else @season.mornings.size

// The morning that's about to begin, or the last one if there are no more.
pub live resting = if @season.is_over() {
  @season.mornings[@season.mornings.size - 1]
} else {
  @season.dawn(@season.mornings.size, @aim)
}

pub fn set_aim(wind: Wind) {
  if @phase == :aiming { @aim = wind }
}

pub fn turn(points: Int) {
  set_aim(Wind { ..@aim, heading: @aim.heading.turned(points) })
}

pub fn strengthen(amount: Int) {
  set_aim(Wind { ..@aim, force: (@aim.force + amount).clamp(1, strongest) })
}

pub fn blow() {
  if @phase != :aiming { return }
  @season.blow(@aim)
  @playback = Playback(@season, @season.mornings.size - 1)
}

pub fn skip() { @playback = none }

pub fn toggle_tracing() { @is_tracing = not @is_tracing }

pub fn pass_time(seconds: F64) {
  if edit @playback is some(playback) and not playback.play(seconds, @season) { skip() }
}
