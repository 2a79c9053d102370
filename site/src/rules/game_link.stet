// What a link carries to another device: a pond's played winds, and those of its best match.
import ./season { nights }
import ./wind { Wind }
import ./wind_code

pub data GameLink { winds: List<Wind>, best: List<Wind>? }

// Reads the values of an address's `game` and `best`. It gives none if they're damaged.
pub fn GameLink.read(game: Str?, best: Str?) -> GameLink? {
  spec winds = if game is some(code) { wind_code.decode(code) } else { none }
  spec best_winds = if best is some(code) { wind_code.decode(code) } else { none }
  claim (result is not none)
    == (winds is some(played) and played.size <= 5 and (best is none or best_winds?.size == 5))
  claim if result is some(link) { link.winds == winds and link.best == best_winds }

  played = try wind_code.decode(try game)
  if played.size > nights { return none }
  kept = try wind_code.decode(best else return GameLink { winds: played, best: none })
  if kept.size == nights { GameLink { winds: played, best: kept } } else { none }
}
