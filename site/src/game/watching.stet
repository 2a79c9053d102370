// Watching the mornings that have been played.
part of game

// A morning is added to the season as soon as its wind blows, and this only shows it. So skipping
// or interrupting the playback can't change how it ends.
pub var playback: Playback? = none

// What's shown belongs to the player's season.
tested claim if @playback is some(playback) {
  @season.mornings.get(playback.night)?.wind == playback.morning.wind
}

pub fn replay() {
  if @phase != :finished { return }
  @hint = none
  @playback = Playback(@season, 0)
}

pub fn skip() { @playback = none }

pub fn pass_time(seconds: F64) {
  if edit @playback is some(playback) and not playback.play(seconds, @season) { skip() }
}
