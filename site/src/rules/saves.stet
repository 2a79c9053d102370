// What's saved for each pond, and which save stands where there are several. A tab sees three
// layers, each of which lies over the ones beneath:
//
//     unsaved   this tab's changes, until they've been stored
//     newer     what this version has stored, under a key for each pond
//     older     what older versions have stored, under one key for all the ponds
//
// Another tab can change a layer beneath at any time. So a save in either of the upper two is an
// Overlay, which notes the winds that it was laid over.
import format { Flat }
import json { Json }
import ./best { Best }
import ./likeness { Percent }
import ./puzzle { Puzzle }
import ./season
import ./wind { Wind }
import ./wind_code

// A best as it's written down. Its winds aren't believed until they've been checked.
pub data SavedBest { score: Percent? = none, coded_winds: Text? = none }

pub SavedBest is Json {
  score as "best"
  coded_winds as "best_winds"
}

fn SavedBest.of(best: Best) -> SavedBest {
  SavedBest { score: best.score, coded_winds: best.winds.map(kept => wind_code.encode(kept)) }
}

// This plays its winds, so it's slow.
pub fn SavedBest.checked(self, puzzle: Puzzle) -> Best {
  Best(puzzle, @score, wind_code.decode(@coded_winds else ""))
}

// A pond's game so far, and its best match, whose fields are stored beside `winds`.
pub data PondSave { winds: Text = "", best: Flat<SavedBest> = Flat(SavedBest {}) }
pub PondSave is Json

fn PondSave.record(edit self, puzzle: Puzzle, winds: [Wind], preferred_best: List<Wind>?) {
  claim if old @best.value.score is some(before) {
    @best.value.score is some(now) and now >= before
  }

  claim @winds == wind_code.encode(winds)

  // The best is checked only when it could change.
  if winds.size == season.nights or @best.value.coded_winds is none or preferred_best is not none {
    var best = @best.value.checked(puzzle)
    best.adopt(puzzle, wind_code.decode(@winds) else [])
    if preferred_best is some(preferred) { best.prefer(puzzle, preferred) }
    best.count(puzzle, winds)
    @best = Flat(SavedBest.of(best))
  }

  @winds = wind_code.encode(winds)
}

// No best at all counts for less than 0%.
fn best_of(save: PondSave?) -> Int { save?.best.value.score else -1 }

// `winds_beneath` are the pond's winds as all the layers beneath had them, when this was made.
pub data Overlay { save: PondSave, winds_beneath: Text? = none }

pub Overlay is Json {
  is_saved = true
  save as "visit"
  winds_beneath as "replaces"
}

// The better best stands, and so does the overlay's game. But if the winds beneath have changed,
// another tab has played there since, and its game stands.
fn laid_over(overlay: Overlay?, beneath: PondSave?) -> PondSave? {
  claim best_of(result) == max(best_of(overlay?.save), best_of(beneath))

  Overlay { save: above, winds_beneath } = overlay else return beneath
  below = beneath else return above
  is_better_below = best_of(below) > best_of(above)
    or (best_of(below) == best_of(above) and above.best.value.coded_winds is none)
  PondSave {
    winds: if below.winds == winds_beneath { above.winds } else { below.winds },
    best: if is_better_below { below.best } else { above.best },
  }
}

// The layers as one tab knows them, by pond.
pub data Saves {
  older: Map<Text, PondSave> = Map(),
  newer: Map<Text, Overlay> = Map(),
  unsaved: Map<Text, Overlay> = Map(),
}

// The pond as a new tab would find it.
fn Saves.in_storage(self, pond: Str) -> PondSave? { laid_over(@newer.get(pond), @older.get(pond)) }

// The pond as this tab has it.
pub fn Saves.in_tab(self, pond: Str) -> PondSave? {
  // What an older version saved opens as it was, until the pond is played again.
  claim if not @newer.has(pond) and not @unsaved.has(pond) { result == @older.get(pond) }

  laid_over(@unsaved.get(pond), @in_storage(pond))
}

// Gives the pond these winds. `preferred_best` takes the place of any best but a higher one.
pub fn Saves.record(
  edit self,
  pond: Str,
  puzzle: Puzzle,
  winds: [Wind],
  preferred_best: List<Wind>?,
) {
  claim @in_tab(pond)?.winds == wind_code.encode(winds) and @unsaved.has(pond)
  claim best_of(@in_tab(pond)) >= best_of((old self).in_tab(pond))
  claim @older == old @older and @newer == old @newer
  claim every other: Text {
    other == pond or @unsaved.get(other) == (old @unsaved).get(other)
  }

  var save = @in_tab(pond) else PondSave {}
  save.record(puzzle, winds, preferred_best)
  winds_beneath = @in_storage(pond)?.winds
  @unsaved[pond] = Overlay { save, winds_beneath }
}

// What has to go in the newer layer for a pond, or none if it has no unsaved change.
pub fn Saves.to_store(self, pond: Str) -> Overlay? {
  claim (result is none) == not @unsaved.has(pond)

  // A new tab then finds the pond just as this one has it, and no best that was stored falls.
  claim if result is not none { laid_over(result, @older.get(pond)) == @in_tab(pond) }
  claim if result is some(overlay) { best_of(overlay.save) >= best_of(@in_storage(pond)) }

  // A change that has had to wait doesn't undo a game that another tab has saved meanwhile.
  claim if result is some(overlay)
      and @in_storage(pond) is some(stored)
      and stored.winds != @unsaved.get(pond)?.winds_beneath {
    overlay.save.winds == stored.winds
  }

  if not @unsaved.has(pond) { return none }
  Overlay { save: try @in_tab(pond), winds_beneath: @older.get(pond)?.winds }
}
