// Shows mornings that have already been worked out, by running their ticks again in real time.
import ./paint/light { daylight_at }
import ./rules/morning { Morning }
import ./rules/season { Season, as_of }
import ./rules/wind { ticks_a_morning }

// The sun rises, the ice drifts, and then it melts. These are the seconds at which each part ends.
const drift_starts = 0.7
const drift_ends = 5.2
const melt_ends = 6.2

pub type Playback { pub readonly night: Int, pub readonly morning: Morning, seconds: F64 = 0.0 }

// What's shown is one of the season's own mornings, at one of its ticks.
spec fn is_showing(playback: Playback, season: Season) -> Bool {
  as_of(season.playa, season.mornings, playback.night, playback.morning.tick)
    == some(playback.morning)
}

pub fn Playback.new(season: Season, night: Int) -> Playback {
  claim is_showing(result, season) and result.night == night and result.morning.tick == 0

  Playback { night, morning: season.dawn(night, season.mornings[night].wind) }
}

// How far the drift has got, from 0 to 1.
fn Playback.progress(self) -> F64 {
  ((@seconds - drift_starts) / (drift_ends - drift_starts)).clamp(0.0, 1.0)
}

// The morning runs up to one tick ahead of the picture, by this much of a tick.
pub fn Playback.lead(self) -> F64 { F64(@morning.tick) - @progress() * F64(ticks_a_morning) }

pub fn Playback.daylight(self) -> F64 { daylight_at(@progress()) }
pub fn Playback.is_melting(self) -> Bool { @seconds > drift_ends }

// Returns false once the season's latest morning has been shown to its end.
pub fn Playback.play(edit self, seconds: F64, season: Season) -> Bool {
  claim if is_showing(old self, season) { is_showing(self, season) }

  // So a morning that's shown to its last tick ends just as the season has it.
  claim if is_showing(old self, season) and @morning.is_over() {
    season.mornings.get(@night) == @morning
  }

  @seconds += seconds
  while @lead() < 0.0 and not @morning.is_over() {
    invariant if is_showing(old self, season) { is_showing(self, season) }

    @morning.advance(season.playa.pond)
  }

  if @seconds < melt_ends { return true }
  if @night + 1 == season.mornings.size { return false }
  self = Playback(season, @night + 1)
  true
}
