import random

test "stones start apart, in the water, with initials of their own" (seed: u32) {
  var rng = random.new(seed)
  pond = new_pond(edit rng, 3)
  stones = new_stones(edit rng, 8, 3)
  expect Set.of(stones.map(stone => "{stone.letter()}")).size == 11
  for stone in stones {
    expect pond.shore.contains(stone.at) and not pond.bars.any(bar => bar.contains(stone.at))
    expect stones.count(other => other.at.is_within(5 * meter, stone.at)) == 1
  }
}

test "the last boulder is Karen" {
  var rng = random.new(1)
  stones = new_stones(edit rng, 2, 2)
  expect stones.map(stone => stone.name) == ["Agnes", "Bea", "June", "Karen"]
  expect stones.map(stone => stone.is_boulder()) == [false, false, true, true]
}
