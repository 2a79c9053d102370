// A played night that the player has gone back to. It has an aim of its own, and only reads the
// season, so looking at it can't change the game.
import ./rules/season { Season }
import ./rules/wind { Wind }

pub type OpenNight { pub readonly night: Int, pub readonly aim: Wind }

pub fn OpenNight.of(season: Season, night: Int) -> OpenNight? {
  claim match result {
    some(opened) => opened.night == night and season.mornings.get(night)?.wind == opened.aim
    none => not (0 <= night < season.mornings.size)
  }

  OpenNight { night, aim: (try season.mornings.get(night)).wind }
}

pub fn OpenNight.set_aim(edit self, wind: Wind) { @aim = wind }
