import ./laws { at_dawn, only_ice_has_moved_stones, passes_each_tick, ticks_later }
import ./morning { Ice, Morning, Tick }
import ./pond { Pond }
import ./stone { Stone }
import ./wind { Wind, ticks_a_morning }

pub const nights = 5

// All that's settled before any wind blows. Each night's ice is the same wherever the stones are.
pub data Playa { pond: Pond, stones: List<Stone>, ice: List<Ice> } where ice.size == nights

// The mornings that have passed on a playa.
pub type Season { pub readonly playa: Playa, pub readonly mornings: List<Morning> }
  claim @mornings.size <= nights
  claim every morning in @mornings {
    morning.is_over() and morning.stones.size == @playa.stones.size
  }
  // Each morning is exactly what its ticks make of its night, so nothing else can move a stone.
  claim every night, morning in @mornings {
    as_of(@playa, @mornings, night, ticks_a_morning) == some(morning)
  }

// A morning after so many ticks. It begins with that night's ice and wind, and with the stones as
// the morning before left them.
pub spec fn as_of(playa: Playa, mornings: [Morning], night: Int, tick: Int) -> Morning? {
  wind = (try mornings.get(night)).wind
  ice = try playa.ice.get(night)
  stones = if night == 0 { playa.stones } else { mornings[night - 1].stones }
  ticks_later(try at_dawn(stones, ice, wind), playa.pond, tick)
}

pub fn Season.new(playa: Playa, winds: [Wind] = []) -> Season {
  claim result.playa == playa and result.winds() == winds[..min(winds.size, nights)]

  var season = Season { playa, mornings: [] }
  for wind in winds { season.blow(wind) }
  season
}

pub fn Season.is_over(self) -> Bool { @mornings.size == nights }
pub fn Season.winds(self) -> List<Wind> { @mornings.map(morning => morning.wind) }

// The season as it stood before this night.
pub fn Season.before(self, night: Int) -> Season {
  require 0 <= night <= @mornings.size
  claim result.playa == @playa and result.mornings == @mornings[..night]

  Season { playa: @playa, mornings: @mornings[..night] }
}

// The stones as they lay after this many mornings.
pub fn Season.stones_after(self, count: Int) -> [Stone] {
  if count == 0 { @playa.stones } else { @mornings[count - 1].stones }
}

pub fn Season.stones(self) -> [Stone] {
  claim result == (@mornings.last()?.stones else @playa.stones)

  @stones_after(@mornings.size)
}

// A morning as it begins. Nights count from 0.
pub fn Season.dawn(self, night: Int, wind: Wind) -> Morning {
  spec stones = if night == 0 { @playa.stones } else { @mornings[night - 1].stones }
  claim at_dawn(stones, @playa.ice[night], wind) == some(result)

  Morning(@stones_after(night), @playa.ice[night], wind)
}

// A played morning, as it was after so many ticks.
pub fn Season.moment(self, night: Int, tick: Tick) -> Morning {
  claim as_of(@playa, @mornings, night, tick) == some(result) and result.tick == tick

  var morning = @dawn(night, @mornings[night].wind)
  while morning.tick < tick { morning.advance(@playa.pond) }
  morning
}

// Plays out the next morning, unless all five have passed.
pub fn Season.blow(edit self, wind: Wind) {
  claim @winds() == if old @is_over() { old @winds() } else { old @winds() + [wind] }
  claim @playa == old @playa and @mornings.starts_with(old @mornings)

  // Each stone carries on from where it lay, so its trail is unbroken from one night to the next.
  claim every i, before in old @stones() { @stones()[i].trail.starts_with(before.trail) }

  if @is_over() { return }
  var morning = @dawn(@mornings.size, wind)
  morning.finish(@playa.pond)
  @mornings.push(morning)
}

// Undoes the latest morning, and returns its wind.
pub fn Season.take_back(edit self) -> Wind? {
  claim result == (old @mornings).last()?.wind
  claim @playa == old @playa and @mornings == (old @mornings)[..max(old @mornings.size - 1, 0)]

  @mornings.pop()?.wind
}

// Gives a played night another wind. The later nights keep theirs, which blow on the stones
// wherever they now lie.
pub fn Season.change(edit self, night: Int, wind: Wind) {
  require 0 <= night < @mornings.size
  claim @winds() == (old @winds()).with_item_at(night, wind)
  claim @playa == old @playa and @mornings.starts_with((old @mornings)[..night])

  var winds = @winds()
  winds[night] = wind
  @mornings.truncate(night)
  for next in night..winds.size {
    invariant @winds() == winds[..next]

    @blow(winds[next])
  }
}

// The brief's first rule, for any tick of any night.
pub proof fn only_ice_moves_a_stone(season: Season, night: Int, tick: Int) {
  require 0 <= night < season.mornings.size and 0 <= tick < ticks_a_morning
  claim as_of(season.playa, season.mornings, night, tick) is some(before)
    and as_of(season.playa, season.mornings, night, tick + 1) is some(after)
    and only_ice_has_moved_stones(before, after)

  stones = if night == 0 { season.playa.stones } else { season.mornings[night - 1].stones }
  if at_dawn(stones, season.playa.ice[night], season.mornings[night].wind) is some(dawn) {
    passes_each_tick(dawn, season.playa.pond, tick + 1, ticks_a_morning)
  }
}

// A saved game or a link needs only the winds, since they settle all the rest.
pub proof fn winds_settle_a_season(one: Season, other: Season) {
  require one.playa == other.playa and one.winds() == other.winds()
  claim one == other

  prove every night in 0..one.mornings.size { one.mornings[night] == other.mornings[night] }
}
