// Paints the whole picture of the pond, from back to front.
import browser
import ../rules/pond { Pond }
import ./brush { Pen, fit, look_at }
import ./frame { Spot, height, top, west, width }
import ./ground { paint_mud, paint_sunlight, paint_water }
import ./sky { paint_sky }

pub data Scene { pond: Pond, daylight: F64, seconds: F64 }

const corner = Spot { x: west, y: top }

// `mud` is a spare canvas, which keeps the ground from one frame to the next.
pub fn paint_scene(canvas: HTMLCanvasElement, mud: HTMLCanvasElement, scene: Scene) {
  pen = canvas.get_context("2d") else return
  if fit(canvas, width / height) { repaint_mud(mud, canvas) }
  pen.reset_transform()
  pen.draw_image(mud, 0, 0)
  look_at(pen, corner, width)

  paint_sunlight(pen, scene.daylight)
  paint_water(pen, scene.pond, scene.daylight, 1.0)
  paint_sky(pen, scene.daylight, scene.seconds)
}

fn repaint_mud(mud: HTMLCanvasElement, like: HTMLCanvasElement) {
  mud.width = like.width
  mud.height = like.height
  pen = mud.get_context("2d") else return
  look_at(pen, corner, width)
  paint_mud(pen)
}
