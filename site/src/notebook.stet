// The ranger's notebook, with the sketch to match.
import browser
import ./game
import ./paint/sketch { paint_sketch }

task keep_sketch_painted {
  restart on game.puzzle

  await next_draw()
  loop {
    paint_sketch(document.element("canvas#sketch"), game.season.playa.pond, game.sketched_stones)
    await Window.wait_for(["resize"])
  }
}

pub view Notebook() {
  live names = game.sketched_stones.map(stone => copy stone.name).join(", ")

  <section class="notebook light">
    <header>
      <hgroup><small>"The ranger's sketch"</small><h2>{game.level.title}</h2></hgroup>
      <label>
        <input
          type="checkbox"
          role="switch"
          checked={game.is_tracing}
          on.change={game.toggle_tracing()}
        />
        "Trace"
      </label>
    </header>
    <canvas
      id="sketch"
      width="1"
      role="img"
      aria-label="A sketch of the trails of {@names}"
    ></canvas>
    <p class="note">{game.level.note}</p>
  </section>
}
