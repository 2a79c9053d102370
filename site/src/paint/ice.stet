// Sheets of ice. The rules see straight edges, and the chips and frost are added here.
import browser
import ../rules/outline { Outline }
import ./brush { Pen, add_line, fill, shape, stroke }
import ./frame { Spot, jitter, noise, spot_of }
import ./light { Shades }

const afloat = Shades { night: (150, 186, 236), dawn: (250, 228, 232), noon: (236, 248, 255) }
const aground = Shades { night: (120, 130, 160), dawn: (206, 192, 204), noon: (200, 208, 212) }

// An edge's seed comes from its length and direction, so its chips travel with it.
data Edge { from: Spot, to: Spot, seed: Int }

fn edges_of(outline: Outline, offset: Spot) -> List<Edge> {
  corners = outline.corners
  List.filled_by(corners.size, i => {
    (from, to) = (corners[i], corners[(i + 1) % corners.size])
    seed = 31 * (to.x - from.x) + to.y - from.y
    Edge { from: spot_of(from) + offset, to: spot_of(to) + offset, seed }
  })
}

// Outlines run clockwise, so the ice is on each edge's right.
fn Edge.inward(self) -> Spot { (@to - @from).unit().turned_right() }

fn Edge.spots(self, spacing: F64) -> List<Spot> {
  count = ((@to - @from).length() / spacing).to_int_clamped(1, 100)
  List.filled_by(count, i => @from + (@to - @from) * (F64(i) / F64(count)))
}

fn Edge.chipped(self) -> List<Spot> {
  var spots = @spots(1.5)
  for i in 1..spots.size {
    spots[i] = spots[i] + @inward() * (0.55 * noise(@seed, i).powi(2))
  }

  spots
}

pub fn paint_sheet(pen: Pen, outline: Outline, offset: Spot, is_aground: Bool, daylight: F64) {
  edges = edges_of(outline, offset)
  rim = edges.flat_map(edge => edge.chipped())
  shades = if is_aground { aground } else { afloat }

  shape(pen, rim.map(spot => spot + Spot { y: 0.4 }))
  stroke(pen, "rgb(4 10 36 / 0.25)", 0.5)
  shape(pen, rim)
  fill(pen, shades.at(daylight, opacity: 0.46))

  pen.save()
  pen.clip()
  for band in [6.0, 3.0, 1.2] { stroke(pen, shades.at(daylight, opacity: 0.13), band) }
  stroke(pen, "rgb(244 250 255 / 0.85)", 0.36)
  pen.begin_path()
  for edge in edges { add_frost(pen, edge) }
  stroke(pen, "rgb(244 250 255 / 0.32)", 0.09)
  pen.restore()
}

// Needles of frost grow inward from an edge, each with a few barbs.
fn add_frost(pen: Pen, edge: Edge) {
  for i, root in edge.spots(2.6) {
    slant = edge.inward() + edge.inward().turned_right() * jitter(edge.seed, i + 100)
    needle = slant.unit() * (1.0 + 5.5 * noise(edge.seed, i + 200).powi(2))
    add_line(pen, [root, root + needle])
    for part in [0.3, 0.55, 0.8] {
      fork = root + needle * part
      (ahead, aside) =
        (needle * (0.25 * (1.0 - part)), needle.turned_right() * (0.2 * (1.0 - part)))
      add_line(pen, [fork + ahead + aside, fork, fork + ahead - aside])
    }
  }
}
