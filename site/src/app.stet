import icons { Icon }
import widgets/toasts { ToastList }
import ./game
import ./logbook { Logbook }
import ./notebook { Notebook }
import ./pond_picker { PondPicker }
import ./stage { Stage }
import ./verdict { Verdict }
import ./wind_panel { WindPanel }

view Page() {
  var is_picking = false

  <div class="page dark">
    <title>"{game.level.title} · The Sailing Stones"</title>
    <header>
      <h1>"The Sailing Stones"</h1>
      <button class="ghost" on.click={@is_picking = true}><Icon name={icons.map}/>"Ponds"</button>
    </header>
    <main>
      <Stage/>
      <div class="side-column">
        <Notebook/>
        if game.phase == :finished and game.score is some(percent) {
          <Verdict key={game.level.id} percent={percent}/>
        } else {
          <WindPanel/>
        }
      </div>
      <Logbook/>
    </main>
    if @is_picking { <PondPicker on.close={@is_picking = false}/> }
    <ToastList/>
  </div>
}
