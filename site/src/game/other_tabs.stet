// Each pond has one game, whichever tab makes its moves.
part of game

live saved_winds = progress.winds_at(@level.id)

// A tab that fell behind would save its old game over the nights that another tab had played.
task follow_other_tabs {
  restart on @saved_winds, tab.visible

  catch_up()
}

// A hidden tab may have been frozen, and not have heard of what the others saved.
fn catch_up() {
  progress.refresh(@level.id)
  winds = @saved_winds else return
  if winds == @season.winds() { return }
  @season = season_of(winds)
  forget_the_moment()
}
