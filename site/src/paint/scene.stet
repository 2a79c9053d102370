// Paints the whole picture of the pond, from back to front.
import browser
import ../rules/morning { Morning }
import ../rules/pond { Pond }
import ./brush { Pen, fit, look_at }
import ./frame { Spot, height, spot_of, top, west, width }
import ./ground { paint_mud, paint_sunlight, paint_water }
import ./ice { paint_sheet }
import ./sky { paint_sky }
import ./stones { paint_stone, paint_trail }

pub data Scene { pond: read Pond, morning: read Morning, daylight: F64, seconds: F64 }

const corner = Spot { x: west, y: top }

// `mud` is a spare canvas, which keeps the ground from one frame to the next.
pub fn paint_scene(canvas: HTMLCanvasElement, mud: HTMLCanvasElement, scene: Scene) {
  pen = canvas.get_context("2d") else return
  if fit(canvas, width / height) { repaint_mud(mud, canvas) }
  pen.reset_transform()
  pen.draw_image(mud, 0, 0)
  look_at(pen, corner, width)
  pixel = width / F64(max(canvas.client_width, 1))
  daylight = scene.daylight

  paint_sunlight(pen, daylight)
  paint_water(pen, scene.pond, daylight, 1.0)
  paint_sky(pen, daylight, scene.seconds)
  for stone in scene.morning.stones { paint_trail(pen, stone, spot_of(stone.at), daylight) }
  for sheet in scene.morning.sheets {
    paint_sheet(pen, sheet.outline, Spot {}, sheet.is_aground, daylight)
  }

  for stone in scene.morning.stones { paint_stone(pen, stone, spot_of(stone.at), daylight, pixel) }
}

fn repaint_mud(mud: HTMLCanvasElement, like: HTMLCanvasElement) {
  mud.width = like.width
  mud.height = like.height
  pen = mud.get_context("2d") else return
  look_at(pen, corner, width)
  paint_mud(pen)
}
