// The dialog that explains the game.
import icons { Icon }
import widgets/dialog { Dialog }
import widgets/shortcuts
import ./keys

pub view Help(on.close) {
  <Dialog class="help" aria-label="How to play" on.close={on.close()}>
    <header>
      <h2>"How to play"</h2>
      <button class="icon ghost" aria-label="Close" on.click={on.close()}>
        <Icon name={icons.x}/>
      </button>
    </header>
    <p>
      "On some dry lake beds, a winter pond freezes overnight. In the morning a light wind moves the "
      "ice, and the ice shoves stones across the mud. A ranger sketched five such mornings. Find the "
      "five winds that make the same trails."
    </p>
    <dl class="rules">
      <dt>"Aim"</dt>
      <dd>
        "Drag on the pond, or use the dial. Each unit of force drifts the ice 4 m. An arrow shows "
        "where a stone would go if its sheet neither grounded nor split."
      </dd>
      <dt>"Push"</dt>
      <dd>
        "A sheet pushes every stone that it holds, and picks up any loose one that it runs into. "
        "Sheets can ride over each other, but a stone stays with the one that had it first."
      </dd>
      <dt>"Ground"</dt>
      <dd>
        "A sheet that reaches the shore or a mud bar stops for the day, and so do its stones."
      </dd>
      <dt>"Split"</dt>
      <dd>
        "The load at a stone is its weight times the wind's force. The sun weakens the ice, which "
        "splits at the stone where the load most exceeds its strength. That stone is left behind, "
        "and the two pieces veer apart. A red arrow warns of it."
      </dd>
      <dt>"Match"</dt>
      <dd>
        "Your score is the share of both sets of lines that lies within 1.5 m of the other. Only the "
        "sketched stones count. You get a star at 55%, two at 80% and three at 100%."
      </dd>
    </dl>
    <div class="wide-only"><shortcuts.Sheet commands={keys.commands}/></div>
  </Dialog>
}
