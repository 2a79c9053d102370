import icons { Icon }
import site
import widgets/toasts { ToastList }
import ./game
import ./help { Help }
import ./keys
import ./logbook { Logbook }
import ./notebook { Notebook }
import ./pond_picker { PondPicker }
import ./progress
import ./sound { Loudspeaker, WebAudio }
import ./stage { Stage }
import ./verdict { Verdict }
import ./wind_panel { WindPanel }

// The built page can be served from any folder.
const config = site.Config { base: "./" }

// Nothing is stored but by saving one pond, so no write can carry an old copy of another.
claim never uses Storage.set except [progress.save]

with Loudspeaker = WebAudio {}

view Page() {
  var is_picking = false
  var is_reading_help = false

  <div class="page dark" on.keydown={keys.press(event)}>
    <title>"{game.level.title} · The Sailing Stones"</title>
    <header>
      <h1>"The Sailing Stones"</h1>
      <button class="ghost" on.click={@is_picking = true}><Icon name={icons.map}/>"Ponds"</button>
      <button
        class="ghost icon"
        aria-label="Sound"
        aria-pressed={sound.is_on}
        on.click={sound.toggle()}
      >
        <Icon name={if sound.is_on { icons.volume_2 } else { icons.volume_x }}/>
      </button>
      <button class="ghost" aria-label="How to play" on.click={@is_reading_help = true}>
        <Icon name={icons.circle_help}/><span class="wide-only">"How to play"</span>
      </button>
    </header>
    <main>
      <Stage/>
      <div class="side-column">
        <Notebook/>
        if game.phase == :finished and game.score is some(percent) {
          <Verdict key={(game.level.id, game.season.winds())} percent={percent}/>
        } else {
          <WindPanel/>
        }
      </div>
      <Logbook/>
    </main>
    if @is_picking { <PondPicker on.close={@is_picking = false}/> }
    if @is_reading_help { <Help on.close={@is_reading_help = false}/> }
    <ToastList/>
  </div>
}
