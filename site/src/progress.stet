// What's kept in the browser. Storage has no lock, so each pond has a key of its own, and a tab
// writes only the ponds that it has changed. rules/saves.stet says which of a pond's saves stands.
import json { Json }
import storage
import widgets/toasts
import ./rules/levels { Level, numbered }
import ./rules/likeness { stars }
import ./rules/puzzle { Puzzle }
import ./rules/saves { Overlay, PondSave, SavedBest, Saves }
import ./rules/wind { Wind }
import ./rules/wind_code

const pond_prefix = "sailing-stones/"

// Older versions kept every pond under one key. It's still read, but never written.
data OlderSave { ponds: Map<Text, PondSave> = Map() }
OlderSave is Json

live older_save = storage.slot("sailing-stones", OlderSave {})

var saves = Saves { older: @older_save.value.ponds, newer: read_ponds() }

// The prefix covers both kinds of key.
live other_tabs = storage.watch("sailing-stones", on.outside_change: refresh_all())

fn read_older() -> Map<Text, PondSave> {
  @older_save.read_again()
  @older_save.value.ponds
}

fn read_pond(pond: Str) -> Overlay? {
  json.try_decode<Overlay>(try Storage.get(:local, pond_prefix + pond))
}

fn read_ponds() -> Map<Text, Overlay> {
  var ponds = Map<Text, Overlay>()
  for key in Storage.keys(:local) {
    pond = key.strip_prefix(pond_prefix) else continue
    ponds[pond] = read_pond(pond) else continue
  }

  ponds
}

fn refresh_all() {
  @saves.older = read_older()
  @saves.newer = read_ponds()
}

// This takes in a change to the pond that the tab hasn't heard of yet.
pub fn refresh(pond: Str) {
  @saves.older = read_older()
  if read_pond(pond) is some(overlay) {
    @saves.newer[pond] = overlay
  } else {
    _ = @saves.newer.swap_remove(pond)
  }
}

pub fn winds_at(pond: Str) -> List<Wind>? { wind_code.decode((try @saves.in_tab(pond)).winds) }

pub fn best_at(pond: Str) -> SavedBest { @saves.in_tab(pond)?.best.value else SavedBest {} }

pub fn first_without_a_star() -> Level {
  numbered.first_where(level => stars(best_at(level.id).score else 0) == 0) else numbered[0]
}

// This also saves whatever couldn't be saved before.
pub fn record(pond: Str, puzzle: Puzzle, winds: [Wind], preferred_best: List<Wind>?) {
  refresh(pond)
  @saves.record(pond, puzzle, winds, preferred_best)
  for changed in @saves.unsaved.keys() { save(changed) }
}

fn save(pond: Str) {
  refresh(pond)
  overlay = @saves.to_store(pond) else return
  if Storage.set(:local, pond_prefix + pond, json.encode(overlay)) {
    @saves.newer[pond] = overlay
    _ = @saves.unsaved.swap_remove(pond)
  }
}

// Only a toast with a button goes when its task stops, as this one must once all is saved.
task warn_of_unsaved_changes {
  run while not @saves.unsaved.is_empty()

  _ = await toasts.show_with_button(
    "Your changes couldn't be saved on this device.",
    "OK",
    kind: :error,
    duration: 0s,
  )
}
