// The page's address says which pond is being played.
part of game

pub fn address_of(pond: Level) -> Href { "?pond={pond.id}" }

fn level_in_address() -> Level? { find_level(try router.query("pond")) }

task follow_address {
  restart on router.url

  if level_in_address() is some(wanted) {
    if wanted.id != @level.id { go_to_pond(wanted) }
    await follow_game_link()
    return
  }

  if router.query("pond") is not none {
    toasts.show("That link doesn't lead to a pond, so here's another.", kind: :warning)
  }

  router.replace(address_of(@level))
}

fn go_to_pond(wanted: Level) {
  @level = wanted
  @puzzle = Puzzle(wanted.recipe)
  @season = saved_season()
  @next_aim = first_aim
  forget_the_moment()
}
