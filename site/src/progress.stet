// What's kept in the browser: each pond's game so far, and its best match.
import json { Json }
import storage
import ./rules/levels { Level, numbered }
import ./rules/likeness { Percent, stars }
import ./rules/wind { Wind }
import ./rules/wind_code

data Visit { winds: Text = "", best: Percent? = none }
Visit is Json

data Progress { ponds: Map<Text, Visit> = Map() }
Progress is Json

live saved = storage.slot("sailing-stones", Progress {})

// Whether this tab's latest move couldn't be saved.
pub live is_out_of_date = @saved.has_failed

pub fn winds_at(pond: Str) -> List<Wind>? {
  wind_code.decode((try @saved.value.ponds.get(pond)).winds)
}

pub fn best_at(pond: Str) -> Percent? { @saved.value.ponds.get(pond)?.best }

pub fn first_without_a_star() -> Level {
  numbered.first_where(level => stars(best_at(level.id) else 0) == 0) else numbered[0]
}

pub fn record(pond: Str, winds: [Wind], score: Percent?) {
  code = wind_code.encode(winds)
  @saved.change(progress => {
    edit visit = progress.ponds.get_or_insert(pond, Visit {})
    visit.winds = code
    if score is some(percent) { visit.best = max(percent, visit.best else 0) }
  })
}
