// The link that carries a game to another device: making one, and taking one in.
part of game

pub fn address_of_game() -> Href {
  link = as_link()
  winds = wind_code.encode(link.winds)
  best = link.best else return "?pond={@level.id}&game={winds}"
  "?pond={@level.id}&game={winds}&best={wind_code.encode(best)}"
}

fn as_link() -> GameLink {
  var best = copy @best_match
  best.adopt(@puzzle, @season.winds())
  GameLink { winds: @season.winds(), best: best.winds }
}

fn follow_game_link() {
  (game, best) = (router.query("game"), router.query("best"))
  if game is none and best is none { return }
  if GameLink.read(game, best) is some(link) {
    catch_up()
    if would_lose_nights(link) {
      // The offer to undo goes with its tab, which could be closed unseen.
      await until tab.visible
      catch_up()
    }

    carry_in(link)
  } else {
    toasts.show("That link's game can't be read.", kind: :warning)
  }

  // Otherwise a reload or Back would bring the link in again, over whatever has been played since.
  router.replace(address_of(@level))
}

fn would_lose_nights(link: GameLink) -> Bool {
  not @season.mornings.is_empty() and @season.winds() != link.winds
}

fn carry_in(link: GameLink) {
  way_back = if would_lose_nights(link) {
    GameLink { winds, best } = as_link()
    some(Undo { notice: "Your game has been carried over.", winds, best })
  } else {
    none
  }

  replace_game(link.winds, preferred_best: link.best, way_back: way_back)
}
