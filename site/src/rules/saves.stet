// Each pond's game so far, and its best match with its winds, wherever they're kept.
import json { Json }
import ./best { Best }
import ./likeness { Percent }
import ./puzzle { Puzzle }
import ./season
import ./wind { Wind }
import ./wind_code

pub data Visit { winds: Text = "", best: Percent? = none, best_winds: Text? = none }
pub Visit is Json

fn Visit.record(edit self, puzzle: Puzzle, winds: [Wind], carried_best: List<Wind>?) {
  claim if old @best is some(before) { @best is some(now) and now >= before }
  claim @winds == wind_code.encode(winds)

  // Checking a best means playing its winds, so that's done only when it could change.
  if winds.size == season.nights or @best_winds is none or carried_best is not none {
    var best = Best(puzzle, @best, wind_code.decode(@best_winds else ""))

    // The first version kept no winds with a best, but the game that it left may have them.
    if best.winds is none { best.count(puzzle, wind_code.decode(@winds) else []) }
    if carried_best is some(carried) { best.carry_in(puzzle, carried) }
    best.count(puzzle, winds)
    @best = best.score
    @best_winds = best.winds.map(kept => wind_code.encode(kept))
  }

  @winds = wind_code.encode(winds)
}

// No best at all counts for less than 0%.
fn best_of(visit: Visit?) -> Int { visit?.best else -1 }

// A visit that takes the place of one that's kept elsewhere, and the winds which that one had then.
pub data Overlay { visit: Visit, replaces: Text? = none }
pub Overlay is Json { is_saved = true }

// If the winds beneath are no longer the ones that were replaced, another tab has played there
// since, and its game stands.
fn laid_over(overlay: Overlay?, beneath: Visit?) -> Visit? {
  claim best_of(result) == max(best_of(overlay?.visit), best_of(beneath))

  Overlay { visit: above, replaces } = overlay else return beneath
  below = beneath else return above
  is_better_below =
    best_of(below) > best_of(above) or (below.best == above.best and above.best_winds is none)
  best = if is_better_below { below } else { above }
  Visit { ..best, winds: if below.winds == replaces { above.winds } else { below.winds } }
}

// What one tab knows of each pond. Each field lies over the one before.
pub data Saves {
  // Older versions kept every pond in one save, which a tab that still runs one may yet change.
  older: Map<Text, Visit> = Map(),
  // Each of these is stored by itself.
  saved: Map<Text, Overlay> = Map(),
  // This tab's changes, until they've been stored.
  unsaved: Map<Text, Overlay> = Map(),
}

// The pond as a new tab would find it.
fn Saves.stored(self, pond: Str) -> Visit? { laid_over(@saved.get(pond), @older.get(pond)) }

// The pond as this tab has it.
pub fn Saves.visit(self, pond: Str) -> Visit? {
  // What an older version saved opens as it was, until the pond is played again.
  claim if not @saved.has(pond) and not @unsaved.has(pond) { result == @older.get(pond) }

  laid_over(@unsaved.get(pond), @stored(pond))
}

pub fn Saves.record(
  edit self,
  pond: Str,
  puzzle: Puzzle,
  winds: [Wind],
  carried_best: List<Wind>?,
) {
  claim @visit(pond)?.winds == wind_code.encode(winds) and @unsaved.has(pond)
  claim best_of(@visit(pond)) >= best_of((old self).visit(pond))
  claim @older == old @older and @saved == old @saved
  claim every other: Text {
    other == pond or @unsaved.get(other) == (old @unsaved).get(other)
  }

  var visit = @visit(pond) else Visit {}
  visit.record(puzzle, winds, carried_best)
  replaces = @stored(pond)?.winds
  @unsaved[pond] = Overlay { visit, replaces }
}

// What has to be stored for a pond, or none if nothing has.
pub fn Saves.to_store(self, pond: Str) -> Overlay? {
  claim (result is none) == not @unsaved.has(pond)

  // A new tab then finds the pond just as this one has it, and no best that was stored falls.
  claim if result is not none { laid_over(result, @older.get(pond)) == @visit(pond) }
  claim if result is some(overlay) { best_of(overlay.visit) >= best_of(@stored(pond)) }

  // A change that has had to wait doesn't undo a game that another tab has saved meanwhile.
  claim if result is some(overlay)
      and @stored(pond) is some(stored)
      and stored.winds != @unsaved.get(pond)?.replaces {
    overlay.visit.winds == stored.winds
  }

  if not @unsaved.has(pond) { return none }
  Overlay { visit: try @visit(pond), replaces: @older.get(pond)?.winds }
}
