// The terms in which the claims about mornings and seasons are put. None of this runs.
//
// A recursive spec can call code that builds lists only through an ordinary function whose result
// is optional, so a few of these are written that way.
import ./morning { Ice, Morning, Split }
import ./outline { encloses, is_shifted, is_within_10_cm }
import ./point { Line, Point }
import ./pond { Pond }
import ./sheet { Sheet }
import ./stone { Stone }
import ./wind { Wind }

// The stone has taken one step with the floating sheet that holds it, or else is just as it was.
pub spec fn has_followed(morning: Morning, stone: Int, before: Stone) -> Bool {
  now = morning.stones[stone]
  holder = morning.holders[stone] else return now == before
  sheet = morning.sheets[holder]
  if sheet.is_aground { return now == before }
  step = morning.wind.step(sheet.veer)
  now.at.x == before.at.x + step.x
    and now.at.y == before.at.y + step.y
    and now.trail == before.trail + [now.at]
    and now.name == before.name
    and now.weight == before.weight
}

// Each stone is just as it was, or has taken one step with floating ice that's right at it. This
// doesn't go by which sheet the morning says is holding it.
pub spec fn only_ice_has_moved_stones(before: Morning, after: Morning) -> Bool {
  opaque
  after.stones.size == before.stones.size and every i, was in before.stones {
    now = after.stones[i]
    now == was or any sheet in after.sheets {
      step = after.wind.step(sheet.veer)
      not sheet.is_aground
        and is_within_10_cm(sheet.outline, now.at)
        and now.at.x == was.at.x + step.x
        and now.at.y == was.at.y + step.y
    }
  }
}

// A stone that follows its holder follows real ice, since no sheet holds a stone from afar.
pub proof fn holders_are_the_ice(before: Morning, after: Morning) {
  require after.stones.size == before.stones.size
  require every i, was in before.stones { has_followed(after, i, was) }
  claim only_ice_has_moved_stones(before, after)
}

// The sheet has taken one step if it's afloat, and none if it's aground. It hasn't floated off.
pub spec fn has_drifted(now: Sheet, before: Sheet, wind: Wind) -> Bool {
  if now.veer != before.veer { return false }
  if now.is_aground { return now.outline == before.outline }
  not before.is_aground and is_shifted(now.outline, before.outline, wind.step(before.veer))
}

pub spec fn is_still(morning: Morning) -> Bool {
  every sheet in morning.sheets { sheet.is_aground }
}

// The stone is already held, or lies inside a sheet that's afloat.
pub spec fn is_in_reach(morning: Morning, stone: Int) -> Bool {
  at = morning.stones[stone].at
  morning.holders[stone] is not none
    or any sheet in morning.sheets { not sheet.is_aground and encloses(sheet.outline, at) }
}

// The sheet already holds the stone, or else it's afloat and the stone lies loose inside it.
pub spec fn has_hold_of(morning: Morning, sheet: Int, stone: Int) -> Bool {
  require 0 <= stone < morning.stones.size

  if morning.holders[stone] is some(holder) { return holder == sheet }
  ice = morning.sheets.get(sheet) else return false
  not ice.is_aground and encloses(ice.outline, morning.stones[stone].at)
}

// The stone's load is over the strength of a moving sheet. No stone of that sheet is further over,
// and none that comes before it is as far over.
pub spec fn is_worst(morning: Morning, stone: Int) -> Bool {
  if not (0 <= stone < morning.stones.size) { return false }
  sheet = morning.holders[stone] else return false
  excess = morning.stones[stone].weight * morning.wind.force - morning.strength()
  not morning.sheets[sheet].is_aground and excess > 0 and every i, other in morning.stones {
    if morning.holders[i] == sheet {
      other_excess = other.weight * morning.wind.force - morning.strength()
      other_excess < excess or (other_excess == excess and i >= stone)
    }
  }
}

// The split is now, where its stone lies, and that stone's load is over the ice's strength.
pub spec fn is_an_overload(morning: Morning, split: Split) -> Bool {
  stone = morning.stones.get(split.stone) else return false
  split.tick == morning.tick
    and split.at == stone.at
    and split.strength == morning.strength()
    and split.load == stone.weight * morning.wind.force > split.strength
}

pub spec fn splits_since(before: Morning, now: Morning) -> [Split] {
  now.splits[min(before.splits.size, now.splits.size)..]
}

// What's left and right of a crack through `at`, which runs the way that the sheet was going.
pub fn pieces_of(whole: Sheet, at: Point, wind: Wind) -> (Sheet, Sheet)? {
  whole.split_along(Line { through: at, along: wind.step(whole.veer) })
}

// The sheets after each of these splits in turn.
pub spec fn cracked(sheets: [Sheet], splits: [Split], wind: Wind) -> [Sheet]? {
  last = splits.last() else return sheets
  before = try cracked(sheets, splits[..splits.size - 1], wind)
  (left, right) = try pieces_of(try before.get(last.sheet), last.at, wind)
  before.with_item_at(last.sheet, left) + [right]
}

// Of the `count` sheets that there were before these splits, the one that a piece was part of.
pub spec fn whole_of(piece: Int, count: Int, splits: [Split]) -> Int {
  last = splits.last() else return piece
  parent = if piece == count + splits.size - 1 { last.sheet } else { piece }
  whole_of(parent, count, splits[..splits.size - 1])
}

pub fn at_dawn(stones: [Stone], ice: Ice, wind: Wind) -> Morning? { Morning(stones, ice, wind) }

pub fn a_tick_later(morning: Morning, pond: Pond) -> Morning? {
  if morning.is_over() { return none }
  var next = copy morning
  next.advance(pond)
  next
}

// The morning after this many calls of `advance`, with nothing done between them.
pub spec fn ticks_later(morning: Morning, pond: Pond, count: Int) -> Morning? {
  claim if result is some(later) {
    later.tick == morning.tick + max(count, 0) and later.stones.size == morning.stones.size
  }

  if count <= 0 { return morning }
  a_tick_later(try ticks_later(morning, pond, count - 1), pond)
}

// A morning that gets to some tick has been through each one before it.
pub proof fn passes_each_tick(morning: Morning, pond: Pond, count: Int, last: Int) {
  require 0 <= count <= last and ticks_later(morning, pond, last) is not none
  claim ticks_later(morning, pond, count) is not none

  if count < last { passes_each_tick(morning, pond, count, last - 1) }
}
