import ./morning { Ice, Morning }
import ./pond { Pond }
import ./stone { Stone }
import ./wind { Wind }

pub const nights = 5

// All that's settled before any wind blows. Each night's ice is the same wherever the stones are.
pub data Playa { pond: Pond, stones: List<Stone>, ice: List<Ice> } where ice.size == nights

// The mornings that have passed on a playa.
pub type Season { pub readonly playa: Playa, pub readonly mornings: List<Morning> }
  claim @mornings.size <= nights

pub fn Season.new(playa: Playa, winds: [Wind] = []) -> Season {
  var season = Season { playa, mornings: [] }
  for wind in winds { season.blow(wind) }
  season
}

pub fn Season.is_over(self) -> Bool { @mornings.size == nights }
pub fn Season.winds(self) -> List<Wind> { @mornings.map(morning => morning.wind) }

// The stones as they lay after this many mornings.
pub fn Season.stones_after(self, count: Int) -> [Stone] {
  if count == 0 { @playa.stones } else { @mornings[count - 1].stones }
}

pub fn Season.stones(self) -> [Stone] { @stones_after(@mornings.size) }

// A morning as it begins. Nights count from 0.
pub fn Season.dawn(self, night: Int, wind: Wind) -> Morning {
  Morning(@stones_after(night), @playa.ice[night], wind)
}

// Plays out the next morning, unless all five have passed.
pub fn Season.blow(edit self, wind: Wind) {
  claim @winds() == if old @is_over() { old @winds() } else { old @winds() + [wind] }

  // Each stone carries on from where it lay, so its trail is unbroken from one night to the next.
  claim every i, before in old @stones() { @stones()[i].trail.starts_with(before.trail) }

  if @is_over() { return }
  var morning = @dawn(@mornings.size, wind)
  morning.finish(@playa.pond)
  @mornings.push(morning)
}

// Undoes the latest morning, and returns its wind.
pub fn Season.take_back(edit self) -> Wind? { @mornings.pop()?.wind }
