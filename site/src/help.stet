// The dialog that explains the game.
import icons { Icon }
import widgets/dialog { Dialog }
import widgets/shortcuts
import ./keys

pub view Help(on.close) {
  <Dialog class="help" aria-label="How to play" on.close={on.close()}>
    <header>
      <h2>"How to play"</h2>
      <button class="icon ghost" aria-label="Close" on.click={on.close()}>
        <Icon name={icons.x}/>
      </button>
    </header>
    <p>
      "On some dry lake beds, a winter pond freezes overnight. In the morning a light wind moves the "
      "ice, and the ice shoves stones across the mud. A ranger sketched five such mornings. Find the "
      "five winds that make the same trails."
    </p>
    <dl class="rules">
      <dt>"Aim"</dt>
      <dd>
        "Drag on the pond, or use the dial. Each unit of force drifts the ice 4 m. An arrow shows "
        "where a stone would go if its sheet neither grounded nor split."
      </dd>
      <dt>"Push"</dt>
      <dd>
        "A sheet pushes every stone that it holds, and picks up any loose one that it runs into. "
        "Sheets can ride over each other, but a stone stays with the one that had it first."
      </dd>
      <dt>"Ground"</dt>
      <dd>
        "A sheet that reaches the shore or a mud bar stops for the day, and so do its stones."
      </dd>
      <dt>"Split"</dt>
      <dd>
        "The load at a stone is its weight times the wind's force. The sun weakens the ice, which "
        "splits at the stone where the load most exceeds its strength. That stone is left behind, "
        "and the two pieces veer apart. A red arrow warns of it."
      </dd>
      <dt>"Match"</dt>
      <dd>
        "Your score is the share of both sets of lines that lies within 1.5 m of the other. Only the "
        "sketched stones count. You get a star at 55%, two at 80% and three at 100%."
      </dd>
      <dt>"Go back"</dt>
      <dd>
        "Press a played night in the logbook, or its key from 1 to 5, to open it. “Let it blow” then "
        "replaces its wind, and the later nights keep theirs. A hint there goes by the earlier "
        "nights, and “Take back” has to wait. “Leave it”, Escape or a reload closes it unchanged, "
        "and so does going to another pond or changing the game in another tab."
      </dd>
      <dt>"Clock"</dt>
      <dd>
        "Slide an open night's clock to see the morning that you played, at any time from 7:00 to "
        "12:00. It never previews a new wind, so changing the aim returns it to 7:00."
      </dd>
      <dt>"Best"</dt>
      <dd>
        "Each pond keeps the winds of your best match, and a tie keeps the earlier ones. “Back to "
        "my best” restores them, and you can undo that."
      </dd>
      <dt>"Carry"</dt>
      <dd>
        "To go on with a pond on another device, press “Link to this game” in “Ponds”, and open the "
        "link there. Your nights and your best match replace what that device had for the pond, "
        "though a higher best stays."
      </dd>
    </dl>
    <div class="wide-only"><shortcuts.Sheet commands={keys.commands}/></div>
  </Dialog>
}
