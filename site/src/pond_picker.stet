// The dialog that lists the ponds.
import icons { Icon }
import locale
import router
import widgets/dialog { Dialog }
import ./game
import ./progress
import ./rating { Rating }
import ./rules/likeness { stars }
import ./rules/levels { Level, daily, numbered, wild }
import ./sharing { LinkField, shared_link }

pub fn open_a_wild_pond() { router.push(game.address_of(wild(Random.below(1_000_000)))) }

pub view PondPicker(on.close) {
  var today = locale.local_date(Clock.now())

  <Dialog class="picker" aria-label="Ponds" on.close={on.close()}>
    <header>
      <h2>"Ponds"</h2>
      <button class="icon ghost" aria-label="Close" on.click={on.close()}>
        <Icon name={icons.x}/>
      </button>
    </header>
    // A link that's showing goes when it's no longer this game's.
    <LinkToGame key={game.address_of_game()}/>
    <div class="ponds">
      for level in numbered {
        <PondLink level={level} title="{level.id}. {level.title}" on.pick={on.close()}/>
      }
      if @today is some(date) {
        <PondLink level={daily(date)} title="Today's pond" on.pick={on.close()}/>
      }
      <button
        class="plain pond"
        aria-label="A wild pond"
        on.click={
          open_a_wild_pond()
          on.close()
        }
      >
        <b>"A wild pond"</b>
        <small>"A new pond and a new sketch, as often as you like."</small>
      </button>
    </div>
  </Dialog>
}

view LinkToGame() {
  live shared = shared_link()

  <div class="carry">
    <button on.click={@shared.share(game.address_of_game())}>
      <Icon name={icons.link}/>"Link to this game"
    </button>
    <LinkField label="This link carries your game to another device" shared={@shared}/>
  </div>
}

view PondLink(level: Level, title: Str, on.pick) {
  <a
    class="pond"
    href={game.address_of(level)}
    aria-current={if level.id == game.level.id { "page" }}
    on.click={on.pick()}
  >
    <b>{title}</b>
    if progress.best_at(level.id).score is some(best) {
      <span class="best"><small>"{best}%"</small> " " <Rating count={stars(best)}/></span>
    }
    <small>{level.note}</small>
  </a>
}
