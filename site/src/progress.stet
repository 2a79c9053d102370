// What's kept in the browser. Storage has no lock, so each pond has a key of its own, and a tab
// writes only the ponds that it has changed.
import json { Json }
import storage
import widgets/toasts
import ./rules/levels { Level, numbered }
import ./rules/likeness { Percent, stars }
import ./rules/puzzle { Puzzle }
import ./rules/saves { Overlay, Saves, Visit }
import ./rules/wind { Wind }
import ./rules/wind_code

const pond_prefix = "sailing-stones/"

data Progress { ponds: Map<Text, Visit> = Map() }
Progress is Json

// Older versions kept every pond under this one key. It's still read, but never written.
live older = storage.slot("sailing-stones", Progress {})

var known = Saves { older: @older.value.ponds, saved: read_ponds() }

// The prefix covers both kinds of key.
live other_tabs = storage.watch("sailing-stones", on.outside_change: read_all_again())

fn read_pond(pond: Str) -> Overlay? {
  json.try_decode<Overlay>(try Storage.get(:local, pond_prefix + pond))
}

fn read_ponds() -> Map<Text, Overlay> {
  var saved = Map<Text, Overlay>()
  for key in Storage.keys(:local) {
    pond = key.strip_prefix(pond_prefix) else continue
    saved[pond] = read_pond(pond) else continue
  }

  saved
}

fn read_older_again() {
  @older.read_again()
  @known.older = @older.value.ponds
}

fn read_all_again() {
  read_older_again()
  @known.saved = read_ponds()
}

// This takes in a change to the pond that the tab hasn't heard of yet.
pub fn read_again(pond: Str) {
  read_older_again()
  if read_pond(pond) is some(overlay) {
    @known.saved[pond] = overlay
  } else {
    _ = @known.saved.swap_remove(pond)
  }
}

pub fn winds_at(pond: Str) -> List<Wind>? { wind_code.decode((try @known.visit(pond)).winds) }

pub fn best_at(pond: Str) -> Percent? { @known.visit(pond)?.best }

pub fn best_winds_at(pond: Str) -> List<Wind>? {
  wind_code.decode(try @known.visit(pond)?.best_winds)
}

pub fn first_without_a_star() -> Level {
  numbered.first_where(level => stars(best_at(level.id) else 0) == 0) else numbered[0]
}

// This also saves whatever couldn't be saved before.
pub fn record(pond: Str, puzzle: Puzzle, winds: [Wind], carried_best: List<Wind>?) {
  read_again(pond)
  @known.record(pond, puzzle, winds, carried_best)
  for changed in @known.unsaved.keys() { save(changed) }
}

fn save(pond: Str) {
  read_again(pond)
  overlay = @known.to_store(pond) else return
  if Storage.set(:local, pond_prefix + pond, json.encode(overlay)) {
    @known.saved[pond] = overlay
    _ = @known.unsaved.swap_remove(pond)
  }
}

// Only a toast with a button goes when its task stops, as this one must once all is saved.
task warn_of_unsaved_changes {
  run while not @known.unsaved.is_empty()

  _ = await toasts.show_with_button(
    "Your changes couldn't be saved on this device.",
    "OK",
    kind: :error,
    duration: 0s,
  )
}
