// A played night that the player has gone back to. It has its own aim and clock, and only reads the
// season, so looking at it can't change the game.
import ./rules/morning { Morning, Tick }
import ./rules/season { Season, as_of }
import ./rules/wind { Wind }

pub type OpenNight { pub readonly night: Int, pub readonly aim: Wind, pub readonly tick: Tick = 0 }

pub fn OpenNight.of(season: Season, night: Int) -> OpenNight? {
  claim match result {
    some(opened) =>
      opened.night == night and opened.tick == 0 and season.mornings.get(night)?.wind == opened.aim
    none => not (0 <= night < season.mornings.size)
  }

  OpenNight { night, aim: (try season.mornings.get(night)).wind }
}

// The arrows for a new aim can only be seen at dawn.
pub fn OpenNight.set_aim(edit self, wind: Wind) {
  claim @night == old @night and @aim == wind
  claim @tick == if wind == old @aim { old @tick } else { 0 }

  if wind != @aim { @tick = 0 }
  @aim = wind
}

pub fn OpenNight.set_clock(edit self, tick: Tick) {
  claim @night == old @night and @aim == old @aim and @tick == tick

  @tick = tick
}

pub fn OpenNight.shown(self, season: Season) -> Morning {
  require 0 <= @night < season.mornings.size

  // After 7:00 it's the morning that really happened, whatever is being aimed.
  claim if @tick > 0 {
    as_of(season.playa, season.mornings, @night, @tick) == some(result)
  }

  // At 7:00 the aim has moved nothing. The ice and the stones are as that morning found them.
  claim if @tick == 0 {
    as_of(season.playa, season.mornings, @night, 0) is some(dawn)
      and (result.stones, result.sheets) == (dawn.stones, dawn.sheets)
      and (result.tick, result.wind) == (0, @aim)
  }

  if @tick == 0 { season.dawn(@night, @aim) } else { season.moment(@night, @tick) }
}
