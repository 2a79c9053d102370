// What the page says about a morning, before and after it.
import ./rules/morning { Morning, Tick, load_on, strength_at }
import ./rules/puzzle { Hint }
import ./rules/stone { Stone }
import ./rules/wind { ticks_a_morning }

// The ice drifts from 7:00 until noon.
pub fn clock(tick: Tick) -> Text {
  minutes = 7 * 60 + 5 * 60 * tick / ticks_a_morning
  "{minutes / 60}:{(minutes % 60).zero_pad(2)}"
}

fn listed(parts: [Text]) -> Text {
  last = parts.last() else return ""
  if parts.size == 1 { last } else { "{parts[..parts.size - 1].join(", ")} and {last}" }
}

// `before` has the stones as they lay at dawn.
pub fn report(before: [Stone], morning: Morning) -> Text {
  var moved = 0
  for i, stone in morning.stones {
    if stone.at != before[i].at { moved += 1 }
  }

  var text = "{if moved == 0 { "None" } else { "{moved}" }} of the {before.size} stones moved."
  splits = morning.splits.map(split => "{before[split.stone].name} at {clock(split.tick)}")
  if not splits.is_empty() { text += " The ice split around {listed(splits)}." }
  stranded = morning.groundings.flat_map(it => it.stones.map(stone => copy before[stone].name))
  if not stranded.is_empty() { text += " {listed(stranded)} ran aground." }
  text
}

pub fn ice_forecast(dawn: Morning) -> Text {
  held = dawn.holders.count(holder => holder is not none)
  at_noon = strength_at(ticks_a_morning - 1, dawn.strength_at_dawn)
  "The ice holds {held} of {dawn.stones.size} stones. Its strength falls from {dawn.strength_at_dawn} to {at_noon} by noon."
}

// What tonight's wind would do at a heavy stone.
pub fn load_forecast(dawn: Morning, index: Int) -> Text {
  stone = dawn.stones[index]
  outcome = if dawn.holders[index] is none {
    "in open water"
  } else if dawn.first_overload(index) is some(tick) {
    "too much at {clock(tick)}"
  } else {
    "the ice can bear it"
  }

  "{stone.weight} kg × {dawn.wind.force} = {load_on(stone, dawn.wind)}, {outcome}"
}

pub fn advice(hint: Hint) -> Text {
  match hint {
    :went_astray(night) =>
      "The ranger says: “Night {night + 1} went differently. I'd go back to it.”"
    :blow_toward(heading) => "The ranger says: “That night it blew toward the {heading.words}.”"
  }
}
