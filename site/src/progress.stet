// What's kept in the browser: each pond's game so far, and its best match with its winds.
import json { Json }
import storage
import ./rules/best { Best }
import ./rules/levels { Level, numbered }
import ./rules/likeness { Percent, stars }
import ./rules/puzzle { Puzzle }
import ./rules/season
import ./rules/wind { Wind }
import ./rules/wind_code

data Visit { winds: Text = "", best: Percent? = none, best_winds: Text? = none }
Visit is Json

fn Visit.record(edit self, puzzle: Puzzle, winds: [Wind]) {
  claim if old @best is some(before) { @best is some(now) and now >= before }

  // Checking a best means playing its winds, so that's done only when it could change.
  if winds.size == season.nights or @best_winds is none {
    var best = Best(puzzle, @best, wind_code.decode(@best_winds else ""))

    // The first version kept no winds with a best, but the game that it left may have them.
    if best.winds is none { best.count(puzzle, wind_code.decode(@winds) else []) }
    best.count(puzzle, winds)
    @best = best.score
    @best_winds = best.winds.map(kept => wind_code.encode(kept))
  }

  @winds = wind_code.encode(winds)
}

data Progress { ponds: Map<Text, Visit> = Map() }
Progress is Json

live saved = storage.slot("sailing-stones", Progress {})

// Whether this tab's latest move couldn't be saved.
pub live is_out_of_date = @saved.has_failed

pub fn winds_at(pond: Str) -> List<Wind>? {
  wind_code.decode((try @saved.value.ponds.get(pond)).winds)
}

pub fn best_at(pond: Str) -> Percent? { @saved.value.ponds.get(pond)?.best }

pub fn best_winds_at(pond: Str) -> List<Wind>? {
  wind_code.decode(try @saved.value.ponds.get(pond)?.best_winds)
}

pub fn first_without_a_star() -> Level {
  numbered.first_where(level => stars(best_at(level.id) else 0) == 0) else numbered[0]
}

pub fn record(pond: Str, puzzle: Puzzle, winds: [Wind]) {
  @saved.change(progress => progress.ponds.get_or_insert(pond, Visit {}).record(puzzle, winds))
}
