// The ponds that can be played. Each has an id, which goes in the page's address.
import time
import ./frost { Climate }
import ./puzzle { Recipe }
import ./season { nights }
import ./wind { Wind }
import ./wind_code

pub data Level { key id: Text, title: Text, note: Text, recipe: Recipe }

// The seeds were picked from a search for sketches that are easy to read, and that show each idea.
pub const numbered: List<Level> = [
  Level {
    id: "1",
    title: "First Frost",
    note: "One sheet, four stones, five mornings. Every bend in a trail is a change of wind.",
    recipe: Recipe {
      seed: 399,
      pebbles: 4,
      climate: Climate { pieces: 1, floe_percent: 66, strength: 64 },
    },
  },
  Level {
    id: "2",
    title: "Open Water",
    note: "The ice froze in pieces. A stone in open water sits still until a sheet runs into it.",
    recipe: Recipe {
      seed: 947,
      pebbles: 6,
      climate: Climate { pieces: 4, melted: 1, strength: 64 },
    },
  },
  Level {
    id: "3",
    title: "Mud Bars",
    note: "Sheets kept running aground, so a short track doesn't always mean a light wind.",
    recipe: Recipe {
      seed: 1078,
      pebbles: 6,
      bars: 3,
      climate: Climate { pieces: 3, strength: 64 },
    },
  },
  Level {
    id: "4",
    title: "Karen",
    note: "Karen is heavy. Blow hard, and the ice splits around her and carries the rest two ways.",
    recipe: Recipe {
      seed: 2218,
      pebbles: 5,
      boulders: 1,
      climate: Climate { pieces: 1, floe_percent: 85 },
    },
  },
  Level {
    id: "5",
    title: "Thin Ice",
    note: "Three boulders and a mild week. I heard the ice cracking from the road.",
    recipe: Recipe {
      seed: 1190,
      pebbles: 5,
      boulders: 3,
      bars: 1,
      climate: Climate { pieces: 3, strength: 56 },
    },
  },
  Level {
    id: "6",
    title: "Cold Fingers",
    note: "It was too cold to draw them all. These four will have to do.",
    recipe: Recipe {
      seed: 334,
      pebbles: 7,
      boulders: 1,
      bars: 1,
      unsketched: 4,
      climate: Climate { pieces: 6, melted: 2, strength: 64 },
    },
  },
  Level {
    id: "7",
    title: "The Three Sisters",
    note: "I only drew the boulders. The harder it blows, the sooner the ice lets them go.",
    recipe: Recipe {
      seed: 921,
      pebbles: 5,
      boulders: 3,
      bars: 1,
      unsketched: 5,
      climate: Climate { pieces: 3, strength: 70 },
    },
  },
  Level {
    id: "8",
    title: "The Racetrack",
    note: "Eleven stones, broken ice and two mud bars. I got five trails down before dark.",
    recipe: Recipe {
      seed: 625,
      pebbles: 8,
      boulders: 3,
      bars: 2,
      unsketched: 6,
      climate: Climate { pieces: 5, melted: 1, strength: 58 },
    },
  },
]

pub fn level_after(id: Str) -> Level? {
  position = try numbered.find_where(level => level.id == id)
  numbered.get(position + 1)
}

pub type WildNumber = Int where 0 <= it < 1_000_000

pub fn wild(number: WildNumber) -> Level {
  Level {
    id: "wild-{number}",
    title: "Wild pond {number}",
    note: "I found this one far from the road. I doubt that anyone else has seen it.",
    recipe: wild_recipe(number),
  }
}

pub fn daily(date: time.Date) -> Level {
  Level {
    id: "{date}",
    title: "The pond of {date}",
    note: "Everyone who comes by on this day gets the same pond, and the same sketch.",
    recipe: wild_recipe(10_000 * date.year + 100 * date.month + date.day),
  }
}

fn wild_recipe(seed: Int) -> Recipe {
  Recipe {
    seed,
    pebbles: 6,
    boulders: 1 + seed % 2,
    bars: seed % 3,
    unsketched: 1,
    climate: Climate { pieces: 3 + seed % 5 / 2, melted: seed % 5 / 3 },
  }
}

// The same pond and ice, with a sketch of every trail that these winds make.
pub fn challenge(level: Level, winds: [Wind]) -> Level {
  Level {
    id: "{level.id.cut('.').0}.{wind_code.encode(winds)}",
    title: "A friend's trails",
    note: "Somebody you know blew these five winds, and wonders whether you can find them.",
    recipe: Recipe { ..level.recipe, unsketched: 0, winds: winds.list() },
  }
}

pub fn find_level(id: Str) -> Level? {
  (pond, code) = id.cut('.')
  level = try find_pond(pond)
  winds = try wind_code.decode(code else return level)
  if winds.size == nights { challenge(level, winds) } else { none }
}

fn find_pond(id: Str) -> Level? {
  if time.Date.parse(id) is some(date) { return daily(date) }
  if id.strip_prefix("wild-") is some(digits) {
    return wild(try WildNumber.of(try digits.to_int()))
  }

  numbered.first_where(level => level.id == id)
}
