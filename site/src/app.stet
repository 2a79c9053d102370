import browser
import ./paint/scene { Scene, paint_scene }
import ./rules/frost { Climate }
import ./rules/puzzle { Puzzle, Recipe }

var puzzle = Puzzle(Recipe {
  seed: 3,
  pebbles: 6,
  boulders: 2,
  bars: 2,
  climate: Climate { pieces: 5, melted: 1 },
})

fn animate(canvas: HTMLCanvasElement) {
  mud = document.create_element("canvas")
  loop {
    now = await Window.next_frame()
    paint_scene(canvas, mud, Scene {
      pond: @puzzle.answer.playa.pond,
      morning: @puzzle.answer.mornings[1],
      daylight: min(now / 5000.0, 1.0),
      seconds: now / 1000.0,
    })
  }
}

view Page() {
  <main>
    <canvas
      id="pond"
      width="1"
      role="img"
      aria-label="The pond"
      on.mount={await animate(element)}
    ></canvas>
  </main>
}
