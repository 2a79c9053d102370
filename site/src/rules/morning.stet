// One morning's drift. In each tick, sheets catch loose stones, split at stones that overload them,
// ground on land, and then push the stones that they hold.
import ./laws {
  cracked, has_drifted, has_followed, has_hold_of, holders_are_the_ice, is_an_overload, is_in_reach,
  is_still, is_worst, only_ice_has_moved_stones, pieces_of, splits_since, ticks_later, whole_of,
}
import ./outline { Outline, encloses, is_shifted, is_within_10_cm, keeps_up }
import ./point { Line, Point }
import ./pond { Pond }
import ./sheet { Sheet }
import ./stone { Stone }
import ./wind { Wind, ticks_a_morning }

pub type Strength = Int where 0 <= it <= 1000

// What one night's frost leaves on the pond.
pub data Ice { strength: Strength, sheets: List<Outline> }

pub type Tick = Int where 0 <= it <= ticks_a_morning

// The sun takes half of the ice's strength between dawn and noon.
pub fn strength_at(tick: Tick, at_dawn: Strength) -> Int {
  at_dawn - at_dawn * tick / (2 * ticks_a_morning)
}

pub fn load_on(stone: Stone, wind: Wind) -> Int { stone.weight * wind.force }

// Stones and sheets are named by their positions in the morning's lists.
pub data Split { tick: Tick, sheet: Int, stone: Int, at: Point, load: Int, strength: Int }
pub data Grounding { tick: Tick, stones: List<Int> }

pub type Morning {
  pub readonly wind: Wind,
  pub readonly strength_at_dawn: Strength,
  pub readonly tick: Tick,
  pub readonly sheets: List<Sheet>,
  pub readonly stones: List<Stone>,
  // For each stone, the sheet that holds it. There's room for only one.
  pub readonly holders: List<Int?>,
  pub readonly splits: List<Split>,
  pub readonly groundings: List<Grounding>,
}
  claim @holders.size == @stones.size
  claim every holder in @holders {
    if holder is some(sheet) { 0 <= sheet < @sheets.size }
  }
  // No sheet holds a stone from afar.
  claim every i, holder in @holders {
    if holder is some(sheet) { is_within_10_cm(@sheets[sheet].outline, @stones[i].at) }
  }

pub fn Morning.new(stones: [Stone], ice: Ice, wind: Wind) -> Morning {
  claim result.stones == stones and result.wind == wind and result.strength_at_dawn == ice.strength
  claim result.tick == 0 and result.splits.is_empty() and result.groundings.is_empty()

  // The sheets are the night's own, afloat and heading downwind.
  claim result.sheets.size == ice.sheets.size
  claim every i, sheet in result.sheets {
    sheet.outline == ice.sheets[i] and sheet.veer == 0 and not sheet.is_aground
  }

  // A stone is frozen in just when it lies inside a sheet.
  claim every i, stone in stones {
    match result.holders[i] {
      some(sheet) => encloses(ice.sheets[sheet], stone.at)
      none => every outline in ice.sheets { not encloses(outline, stone.at) }
    }
  }

  var morning = Morning {
    wind,
    strength_at_dawn: ice.strength,
    tick: 0,
    sheets: ice.sheets.map(outline => Sheet { outline }),
    stones,
    holders: stones.map(_ => none),
    splits: [],
    groundings: [],
  }

  morning.catch_loose_stones()
  morning
}

pub fn Morning.is_over(self) -> Bool { @tick == ticks_a_morning }

pub fn Morning.strength(self) -> Int {
  // It loses a hundredth of its strength at dawn in each tick, and what's left is rounded up.
  claim 0 <= 100 * result - @strength_at_dawn * (100 - @tick) < 100

  strength_at(@tick, @strength_at_dawn)
}

// The sheet that holds a stone, unless that has grounded.
pub fn Morning.pusher_of(self, stone: Int) -> Int? {
  sheet = try @holders[stone]
  if @sheets[sheet].is_aground { none } else { sheet }
}

pub fn Morning.step_of(self, sheet: Int) -> Point { @wind.step(@sheets[sheet].veer) }

// The tick at which a stone will split its sheet, if that holds it and keeps moving until then.
pub fn Morning.first_overload(self, stone: Int) -> Tick? {
  for tick in @tick..ticks_a_morning {
    if load_on(@stones[stone], @wind) > strength_at(tick, @strength_at_dawn) { return tick }
  }

  none
}

pub fn Morning.advance(edit self, pond: Pond) {
  proved require not @is_over()
  claim @tick == old @tick + 1 and @stones.size == old @stones.size
  claim @wind == old @wind and @strength_at_dawn == old @strength_at_dawn

  // A stone takes one step with the sheet that pushes it, and otherwise stays where it is.
  claim every i, before in old @stones { has_followed(self, i, before) }
  claim only_ice_has_moved_stones(old self, self)

  // With no ice afloat, nothing moves.
  claim if is_still(old self) { is_still(self) and @stones == old @stones }

  // Ice never drags a stone that's too much for it.
  claim every i, before in old @stones {
    @stones[i].at == before.at or before.weight * @wind.force <= old @strength()
  }

  // A stone stays with the sheet that held it or caught it, or with a piece of that sheet. It's let
  // go only if that sheet splits.
  claim every i, holder in @holders {
    splits = splits_since(old self, self)
    match holder {
      some(piece) => has_hold_of(old self, whole_of(piece, old @sheets.size, splits), i)
      none => not is_in_reach(old self, i)
        or any split in splits { has_hold_of(old self, split.sheet, i) }
    }
  }

  // No sheet moves onto land, and none grounds unless land is in its way.
  claim every i, sheet in @sheets {
    if sheet.is_aground {
      (i < old @sheets.size and (old @sheets)[i].is_aground)
        or pond.grounds(sheet.outline.shifted(@wind.step(sheet.veer)))
    } else {
      not pond.grounds(sheet.outline)
    }
  }

  // The ice changes only by cracking at this tick's splits, and then by taking its step or
  // grounding.
  claim @splits.starts_with(old @splits)
  claim cracked(old @sheets, splits_since(old self, self), @wind) is some(pieces)
    and pieces.size == @sheets.size
    and every i, piece in pieces { has_drifted(@sheets[i], piece, @wind) }

  // A sheet splits only at an overloaded stone of its own, which it lets go.
  claim every split in splits_since(old self, self) {
    whole = whole_of(split.sheet, old @sheets.size, splits_since(old self, self))
    is_an_overload(old self, split)
      and has_hold_of(old self, whole, split.stone)
      and @holders[split.stone] is none
  }

  // The greater loads come first, and only ice that was already aground keeps an overloaded stone.
  claim every later in old @splits.size..@splits.size {
    every earlier in old @splits.size..later { @splits[later].load <= @splits[earlier].load }
  }

  claim every i, holder in @holders {
    if holder is some(sheet) and @stones[i].weight * @wind.force > old @strength() {
      (old @sheets).get(sheet)?.is_aground == true
    }
  }

  @catch_loose_stones()

  // `made` is this tick's splits so far, which lead from each piece back to the sheet that caught
  // its stones.
  spec caught = @holders
  spec var made = List<Split>()
  while @most_overloaded() is some(stone) {
    invariant every i, sheet in @sheets {
      if sheet.is_aground { i < old @sheets.size and (old @sheets)[i].is_aground }
    }

    invariant if is_still(old self) { @sheets == old @sheets }
    invariant @splits == old @splits + made
    invariant @sheets.size == old @sheets.size + made.size
    invariant cracked(old @sheets, made, @wind) == some(@sheets)
    invariant every split in made {
      is_an_overload(old self, split) and @holders[split.stone] is none
    }

    invariant every split in made {
      split.sheet < @sheets.size
        and caught[split.stone] == whole_of(split.sheet, old @sheets.size, made)
    }

    invariant every later in 0..made.size {
      every earlier in 0..later { made[later].load <= made[earlier].load }
    }

    invariant every split in made {
      every i in 0..@stones.size {
        @pusher_of(i) is none or @stones[i].weight * @wind.force <= split.load
      }
    }

    invariant every i, holder in @holders {
      if holder is some(now) { caught[i] == whole_of(now, old @sheets.size, made) }
    }

    invariant every i, holder in @holders {
      holder == caught[i] or any split in made { caught[i] == split.sheet }
    }

    decreases @holders.count(holder => holder is not none)

    @split_at(stone)
    spec made = made + [@splits[@splits.size - 1]]
  }

  @ground_sheets(pond)
  @push()
  proof holders_are_the_ice(old self, self)
}

pub fn Morning.finish(edit self, pond: Pond) {
  claim terminates
  claim @is_over() and @wind == old @wind and @stones.size == old @stones.size
  claim every i, before in old @stones { @stones[i].trail.starts_with(before.trail) }

  // The rest of the morning is its ticks and nothing else, so all that `advance` claims holds of
  // it.
  claim ticks_later(old self, pond, ticks_a_morning - old @tick) == some(self)

  // With no ice afloat, nothing moves.
  claim if is_still(old self) { @stones == old @stones }

  // A stone that has moved is still on the ice at noon, unless some ice has split.
  claim every i, before in old @stones {
    @stones[i] == before or @holders[i] is not none or @splits.size > old @splits.size
  }

  while not @is_over() {
    invariant @tick >= old @tick and ticks_later(old self, pond, @tick - old @tick) == some(self)
    invariant if is_still(old self) { is_still(self) and @stones == old @stones }

    @advance(pond)
  }
}

// Thin sheets can ride over one another, and a stone stays with the one that had it first.
fn Morning.catch_loose_stones(edit self) {
  claim identical(self, Morning { ..old self, holders: @holders })
  claim every i, holder in old @holders { holder is none or @holders[i] == holder }
  claim every i, holder in old @holders {
    if holder is none and @holders[i] is some(sheet) {
      not @sheets[sheet].is_aground and encloses(@sheets[sheet].outline, @stones[i].at)
    }
  }

  // No stone is left loose inside a sheet that's afloat.
  claim every i, stone in @stones {
    if @holders[i] is none {
      every sheet in @sheets { sheet.is_aground or not encloses(sheet.outline, stone.at) }
    }
  }

  for index, stone in @stones {
    if @holders[index] is not none { continue }
    @holders[index] = @sheets.find_where(it => not it.is_aground and it.outline.contains(stone.at))
  }
}

// How far the load on a stone is over the strength of the ice. Ice at rest puts no load on it.
fn Morning.excess_at(self, stone: Int) -> Int {
  if @pusher_of(stone) is none { 0 } else { load_on(@stones[stone], @wind) - @strength() }
}

// A tie goes to the stone that's first in the list.
fn Morning.most_overloaded(self) -> Int? {
  claim match result {
    some(stone) => is_worst(self, stone)
      and every other in 0..@stones.size { @excess_at(other) <= @excess_at(stone) }
    none => every stone in 0..@stones.size { @excess_at(stone) <= 0 }
  }

  var worst: Int? = none, worst_excess = 0
  for stone in 0..@stones.size {
    invariant every earlier in 0..stone { @excess_at(earlier) <= worst_excess }
    invariant match worst {
      some(found) => 0 <= found < stone
        and @excess_at(found) == worst_excess > 0
        and every earlier in 0..found { @excess_at(earlier) < worst_excess }
      none => worst_excess == 0
    }

    excess = @excess_at(stone)
    if excess > worst_excess {
      worst = stone
      worst_excess = excess
    }
  }

  worst
}

// The crack runs through the stone, the way that the sheet was going. The left piece takes the
// sheet's place in the list, and the right piece goes at the end.
fn Morning.split_at(edit self, stone: Int) {
  proved require is_worst(self, stone)
  claim identical(self, Morning { ..old self, sheets: @sheets, holders: @holders, splits: @splits })

  // The split is logged as it happened.
  claim @splits.size == old @splits.size + 1 and @splits.starts_with(old @splits)
  claim @splits.last() is some(split)
    and split.stone == stone
    and old @holders[stone] == split.sheet
    and is_an_overload(old self, split)

  // One sheet becomes two along a crack through that stone, and every other sheet keeps its shape.
  claim @sheets.size == old @sheets.size + 1
  claim if old @holders[stone] is some(left) {
    pieces_of((old @sheets)[left], @stones[stone].at, @wind)
      == some((@sheets[left], @sheets[@sheets.size - 1]))
  }

  claim every i, other in old @sheets { old @holders[stone] == i or @sheets[i] == other }
  claim every i, sheet in @sheets {
    if sheet.is_aground { (old @sheets).get(i) == sheet }
  }

  // The sheet lets go of that stone. Each of its others goes with the piece on its own side of the
  // crack, if there's ice within 10 cm of it there. The other sheets keep their stones.
  claim @holders[stone] is none
  claim every i, holder in old @holders { holder == old @holders[stone] or @holders[i] == holder }
  claim every i, holder in old @holders {
    if i != stone and holder == old @holders[stone] and holder is some(left) {
      ahead = @wind.step((old @sheets)[left].veer)
      (at, crack) = (@stones[i].at, @stones[stone].at)
      is_on_the_left = ahead.x * (at.y - crack.y) < ahead.y * (at.x - crack.x)
      piece = if is_on_the_left { left } else { old @sheets.size }
      @holders[i] == if is_within_10_cm(@sheets[piece].outline, at) { some(piece) } else { none }
    }
  }

  sheet = @pusher_of(stone) else panic("only a moving sheet can be overloaded")
  at = @stones[stone].at
  load = load_on(@stones[stone], @wind)
  @splits.push(Split { tick: @tick, sheet, stone, at, load, strength: @strength() })

  crack = Line { through: at, along: @step_of(sheet) }
  (left, right) = @sheets[sheet].split_along(crack)
  @sheets[sheet] = left
  @sheets.push(right)
  @holders[stone] = none
  for index, other in @stones {
    if @holders[index] != sheet { continue }

    // A crack that runs along a sheet's edge can leave no ice at all beside a stone that's in it.
    piece = if crack.side_of(other.at) >= 0 { @sheets.size - 1 } else { sheet }
    @holders[index] = if @sheets[piece].outline.touches(other.at) { piece } else { none }
  }
}

fn Morning.ground_sheets(edit self, pond: Pond) {
  claim identical(self, Morning { ..old self, sheets: @sheets, groundings: @groundings })
  claim @sheets.size == old @sheets.size

  // A sheet grounds just when its next step would touch land, and then stays aground.
  claim every i, sheet in old @sheets {
    @sheets[i].is_aground
      == (sheet.is_aground or pond.grounds(sheet.outline.shifted(@wind.step(sheet.veer))))
  }

  // It keeps its shape, its place and its veer.
  claim every i, sheet in old @sheets {
    @sheets[i].outline == sheet.outline and @sheets[i].veer == sheet.veer
  }

  for sheet in 0..@sheets.size {
    if @sheets[sheet].is_aground { continue }
    if pond.grounds(@sheets[sheet].outline.shifted(@step_of(sheet))) {
      @sheets[sheet].is_aground = true
      @groundings.push(Grounding { tick: @tick, stones: @held_by(sheet) })
    }
  }
}

fn Morning.held_by(self, sheet: Int) -> List<Int> {
  var held = List<Int>()
  for stone, holder in @holders {
    if holder == sheet { held.push(stone) }
  }

  held
}

fn Morning.push(edit self) {
  proved require not @is_over()
  claim identical(self, Morning {
    ..old self,
    sheets: @sheets,
    stones: @stones,
    tick: old @tick + 1,
  })

  claim @sheets.size == old @sheets.size
  claim every i, before in old @stones { has_followed(self, i, before) }

  // The ice moves by the same step as its stones.
  claim every i, sheet in old @sheets {
    moved = Sheet { ..sheet, outline: sheet.outline.shifted(@wind.step(sheet.veer)) }
    @sheets[i] == if sheet.is_aground { sheet } else { moved }
  }

  claim every i, sheet in old @sheets { has_drifted(@sheets[i], sheet, @wind) }

  for stone, holder in @holders {
    sheet = @sheets[holder else continue]
    if not sheet.is_aground { @stones[stone].slide(@wind.step(sheet.veer)) }
  }

  for index, edit sheet in @sheets {
    invariant every i in 0..index {
      before = (old @sheets)[i]
      before.is_aground or is_shifted(@sheets[i].outline, before.outline, @wind.step(before.veer))
    }

    if not sheet.is_aground {
      sheet.outline = sheet.outline.shifted(@wind.step(sheet.veer))
    }
  }

  prove every i, holder in @holders {
    if holder is some(sheet) { is_within_10_cm(@sheets[sheet].outline, @stones[i].at) }
  } by {
    if holder is some(sheet) and not @sheets[sheet].is_aground {
      before = (old @sheets)[sheet]
      keeps_up(
        before.outline,
        @sheets[sheet].outline,
        (old @stones)[i].at,
        @stones[i].at,
        @wind.step(before.veer),
      )
    }
  }

  @tick += 1
}
