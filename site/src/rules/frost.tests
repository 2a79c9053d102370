import random
import ./landscape { new_pond, new_stones }
import ./morning { Morning }
import ./wind { Wind }

test "sheets start afloat, and none overlaps another" (seed: u32) {
  var rng = random.new(seed)
  pond = new_pond(edit rng, 2)
  ice = freeze(edit rng, pond, Climate { pieces: 7, melted: 2 })
  expect 1 <= ice.sheets.size <= 5
  for i, sheet in ice.sheets {
    expect not pond.grounds(sheet)
    expect not ice.sheets[..i].any(it => it.has_a_corner_of(sheet) or sheet.has_a_corner_of(it))
  }
}

// A stone that's right beside a crack can be a few centimeters outside its piece.
fn is_touching(sheet: Outline, at: Point) -> Bool {
  [-100, 0, 100].any(x => [-100, 0, 100].any(y => sheet.contains(at.plus(Point { x, y }))))
}

test "on real ice, a stone that moves is in its sheet and in the water" (seed: u32, wind: Wind) {
  set_time_limit(120s)
  var rng = random.new(seed)
  pond = new_pond(edit rng, 2)
  ice = freeze(edit rng, pond, Climate { pieces: 5, melted: 1, strength: 40 })
  var morning = Morning(new_stones(edit rng, 8, 3), ice, wind)
  while not morning.is_over() {
    morning.advance(pond)
    for index, stone in morning.stones {
      sheet = morning.pusher_of(index) else continue
      expect is_touching(morning.sheets[sheet].outline, stone.at)
      expect pond.shore.contains(stone.at) and not pond.bars.any(bar => bar.contains(stone.at))
    }
  }
}
