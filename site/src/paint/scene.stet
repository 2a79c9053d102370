// Paints the whole picture of the pond, from back to front.
import browser
import ../rules/morning { Morning }
import ../rules/point { Point }
import ../rules/pond { Pond }
import ../rules/stone { Stone }
import ./air { paint_guides, paint_gusts, paint_splits }
import ./brush { Pen, faded, fit, look_at }
import ./frame { Spot, height, spot_of, top, west, width }
import ./ground { paint_mud, paint_sunlight, paint_water }
import ./ice { paint_sheet }
import ./mood { Mood }
import ./sketch { paint_tracing }
import ./sky { paint_sky }
import ./stones { paint_letter, paint_stone, paint_trail }
import ./strays { Strays, paint_strays_on_mud, paint_strays_on_stone }

// The morning is `lead` ticks ahead of the picture, which lets things glide between ticks.
pub data Scene {
  pond: read Pond,
  morning: read Morning,
  lead: F64,
  traced: [Stone],
  strays: [Point],
  mood: Mood,
  seconds: F64,
}

// How far a sheet is drawn behind where the morning has it.
fn Scene.lag_of(self, sheet: Int) -> Spot {
  if @morning.sheets[sheet].is_aground {
    Spot {}
  } else {
    spot_of(@morning.step_of(sheet)) * -@lead
  }
}

fn Scene.stone_spot(self, stone: Int) -> Spot {
  at = spot_of(@morning.stones[stone].at)
  if @morning.pusher_of(stone) is some(sheet) { at + @lag_of(sheet) } else { at }
}

const corner = Spot { x: west, y: top }

// `mud` is a spare canvas, which keeps the ground from one frame to the next.
pub fn paint_scene(canvas: HTMLCanvasElement, mud: HTMLCanvasElement, scene: Scene) {
  pen = canvas.get_context("2d") else return
  if fit(canvas, width / height) { repaint_mud(mud, canvas) }
  pen.reset_transform()
  pen.draw_image(mud, 0, 0)
  look_at(pen, corner, width)
  pixel = width / F64(max(canvas.client_width, 1))
  daylight = scene.mood.daylight

  // The red comes as the water goes.
  strays = Strays { spots: scene.strays.map(spot_of), opacity: 1.0 - scene.mood.water }

  paint_sunlight(pen, daylight)
  paint_water(pen, scene.pond, daylight, scene.mood.water)
  paint_sky(pen, daylight, scene.seconds)
  faded(pen, scene.mood.ice, () => paint_weather(pen, scene))
  for i, stone in scene.morning.stones { paint_trail(pen, stone, scene.stone_spot(i), daylight) }
  paint_tracing(pen, scene.traced, daylight, pixel)
  paint_strays_on_mud(pen, strays, scene.morning.stones, pixel)
  if scene.morning.tick == 0 {
    faded(pen, scene.mood.guides, () => paint_guides(pen, scene.morning, pixel))
  }

  paint_stones(pen, scene, strays, pixel)
}

// Stones are drawn large enough to overlap, so the boulders go underneath.
fn paint_stones(pen: Pen, scene: Scene, strays: Strays, pixel: F64) {
  stones = scene.morning.stones
  for i in stones.sorted_indexes((a, b) => a.is_boulder() and not b.is_boulder()) {
    (stone, at) = (stones[i], scene.stone_spot(i))
    paint_stone(pen, stone, at, scene.mood.daylight, pixel)
    paint_strays_on_stone(pen, strays, stone, at, pixel)
    paint_letter(pen, stone, at, pixel)
  }
}

// The ice and the wind, which both die away at noon.
fn paint_weather(pen: Pen, scene: Scene) {
  for i, sheet in scene.morning.sheets {
    paint_sheet(pen, sheet.outline, scene.lag_of(i), sheet.is_aground, scene.mood.daylight)
  }

  paint_splits(pen, scene.morning, F64(scene.morning.tick) - scene.lead)
  paint_gusts(pen, scene.morning.wind, scene.seconds)
}

fn repaint_mud(mud: HTMLCanvasElement, like: HTMLCanvasElement) {
  mud.width = like.width
  mud.height = like.height
  pen = mud.get_context("2d") else return
  look_at(pen, corner, width)
  paint_mud(pen)
}
