// What's kept in the browser: each pond's game so far, and its best match with its winds.
import json { Json }
import storage
import ./rules/best { Best }
import ./rules/levels { Level, numbered }
import ./rules/likeness { Percent, stars }
import ./rules/puzzle { Puzzle }
import ./rules/season
import ./rules/wind { Wind }
import ./rules/wind_code

data Visit { winds: Text = "", best: Percent? = none, best_winds: Text? = none }
Visit is Json

fn Visit.record(edit self, puzzle: Puzzle, winds: [Wind], carried_best: List<Wind>?) {
  claim if old @best is some(before) { @best is some(now) and now >= before }
  claim @winds == wind_code.encode(winds)

  // Checking a best means playing its winds, so that's done only when it could change.
  if winds.size == season.nights or @best_winds is none or carried_best is not none {
    var best = Best(puzzle, @best, wind_code.decode(@best_winds else ""))

    // The first version kept no winds with a best, but the game that it left may have them.
    if best.winds is none { best.count(puzzle, wind_code.decode(@winds) else []) }
    if carried_best is some(carried) { best.carry_in(puzzle, carried) }
    best.count(puzzle, winds)
    @best = best.score
    @best_winds = best.winds.map(kept => wind_code.encode(kept))
  }

  @winds = wind_code.encode(winds)
}

data Progress { ponds: Map<Text, Visit> = Map() }
Progress is Json

fn Progress.record(edit self, pond: Str, puzzle: Puzzle, winds: [Wind], carried_best: List<Wind>?) {
  claim every other: Text {
    other == pond or @ponds.get(other) == (old @ponds).get(other)
  }

  claim if (old @ponds).get(pond)?.best is some(before) {
    @ponds.get(pond)?.best is some(now) and now >= before
  }

  @ponds.get_or_insert(pond, Visit {}).record(puzzle, winds, carried_best)
}

live saved = storage.slot("sailing-stones", Progress {})

// Whether this tab's latest move couldn't be saved.
pub live is_out_of_date = @saved.has_failed

pub fn read_again() { @saved.read_again() }

pub fn winds_at(pond: Str) -> List<Wind>? {
  wind_code.decode((try @saved.value.ponds.get(pond)).winds)
}

pub fn best_at(pond: Str) -> Percent? { @saved.value.ponds.get(pond)?.best }

pub fn best_winds_at(pond: Str) -> List<Wind>? {
  wind_code.decode(try @saved.value.ponds.get(pond)?.best_winds)
}

pub fn first_without_a_star() -> Level {
  numbered.first_where(level => stars(best_at(level.id) else 0) == 0) else numbered[0]
}

pub fn record(pond: Str, puzzle: Puzzle, winds: [Wind], carried_best: List<Wind>?) {
  @saved.change(progress => progress.record(pond, puzzle, winds, carried_best))
}
