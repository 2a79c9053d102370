import ./outline { Outline }
import ./point { Line, Point }

// How many points of the compass a sheet has turned from the wind. Positive is to the right.
const widest_veer = 2
pub type Veer = Int where -widest_veer <= it <= widest_veer

// A crack is twice this wide, which leaves the stone that made it clear of both pieces.
const half_crack = 20

pub data Sheet { outline: Outline, veer: Veer = 0, is_aground: Bool = false }

// The pieces on the left and the right of a crack, which veer away from each other.
pub fn Sheet.split_along(self, crack: Line) -> (Sheet, Sheet) {
  claim not result.0.is_aground and not result.1.is_aground

  // Each piece veers one point to its own side, unless it's already two from the wind.
  claim result.0.veer == if @veer == -2 { -2 } else { @veer - 1 }
  claim result.1.veer == if @veer == 2 { 2 } else { @veer + 1 }

  left = @outline.right_of(crack.reversed().moved_right(half_crack))
  right = @outline.right_of(crack.moved_right(half_crack))
  (
    Sheet { outline: left, veer: max(@veer - 1, -widest_veer) },
    Sheet { outline: right, veer: min(@veer + 1, widest_veer) },
  )
}
