// The game that's being played.
import router
import tab
import widgets/toasts
import ./open_night { OpenNight }
import ./playback { Playback }
import ./progress
import ./rules/game_link { GameLink }
import ./rules/levels { Level, find_level }
import ./rules/morning { Tick }
import ./rules/puzzle { Hint, Mark, Puzzle, score_of }
import ./rules/season { Season }
import ./rules/wind { Wind, strongest }
import ./rules/wind_code

const first_aim = Wind { heading: :e, force: 2 }

pub var level = level_in_address() else progress.first_without_a_star()
pub var puzzle = Puzzle(@level.recipe)
pub var season = saved_season()

// The aim for the next unplayed night, which waits while an earlier one is open.
var next_aim = first_aim
pub var opened: OpenNight? = none

pub live opened_night = @opened?.night
pub live aim = @opened?.aim else @next_aim

// What the ranger said about the season as it stands, or as it stood on the open night.
pub var hint: Hint? = none

// The way back to a game that has just been replaced at one press, and what its offer says. A
// link's best displaces one that it ties, so the way back from a link has the best's winds too.
data Undo { notice: Text, winds: List<Wind>, best: List<Wind>? = none }

var undo: Undo? = none

// Whether the sketch is laid over the pond.
pub var is_tracing = true

// A morning is added to the season as soon as its wind blows, and this only shows it. So skipping
// or interrupting the playback can't change how it ends.
pub var playback: Playback? = none

// The player and the sketch are on the same pond, and what's shown belongs to the player's season.
tested claim @season.playa == @puzzle.answer.playa and @puzzle.answer.is_over()

tested claim if @playback is some(playback) {
  @season.mornings.get(playback.night)?.wind == playback.morning.wind
}

tested claim if @opened is some(opened) {
  opened.night < @season.mornings.size and @playback is none
}

pub type Phase = aiming | watching | finished

pub live phase: Phase = if @playback is not none {
  :watching
} else if @season.is_over() and @opened is none {
  :finished
} else {
  :aiming
}

pub live sketched_stones = @puzzle.sketched.map(i => copy @puzzle.answer.stones()[i])

pub live marks: List<Mark> = if @season.is_over() { @puzzle.marks(@season.stones()) } else { [] }

pub live score = if @season.is_over() { some(score_of(@marks)) } else { none }

// The wind that's blowing, or else the one that's being aimed.
pub live wind = @playback?.morning.wind else @aim

pub live has_hint = @phase == :aiming or (@phase == :finished and @score != 100)

pub live can_take_back = not @season.mornings.is_empty() and @opened is none

pub live is_untouched = @season.mornings.is_empty() and @aim == first_aim

// How many mornings come before the one that's being aimed or watched.
pub live mornings_seen = @playback?.night else @opened_night else @season.mornings.size

// The morning that's about to begin, or the last one if there are no more.
pub live resting = if @season.is_over() and @opened is none {
  @season.mornings[@season.mornings.size - 1]
} else {
  @season.dawn(@opened_night else @season.mornings.size, @aim)
}

// The open night's morning, at the time on its clock.
pub live on_the_clock = @opened?.shown(@season)

pub fn address_of(pond: Level) -> Href { "?pond={pond.id}" }

// The address that carries this game to another device.
pub fn address_of_game() -> Href {
  link = as_link()
  winds = wind_code.encode(link.winds)
  best = link.best else return "?pond={@level.id}&game={winds}"
  "?pond={@level.id}&game={winds}&best={wind_code.encode(best)}"
}

fn level_in_address() -> Level? { find_level(try router.query("pond")) }

task follow_address {
  restart on router.url

  if level_in_address() is some(wanted) {
    if wanted.id != @level.id { go_to_pond(wanted) }
    await follow_game_link()
    return
  }

  if router.query("pond") is not none {
    toasts.show("That link doesn't lead to a pond, so here's another.", kind: :warning)
  }

  router.replace(address_of(@level))
}

fn season_of(winds: [Wind]) -> Season { Season(@puzzle.answer.playa, winds: winds) }
fn saved_season() -> Season { season_of(progress.winds_at(@level.id) else []) }

fn go_to_pond(wanted: Level) {
  @level = wanted
  @puzzle = Puzzle(wanted.recipe)
  @season = saved_season()
  @next_aim = first_aim
  forget_the_moment()
}

fn follow_game_link() {
  (game, best) = (router.query("game"), router.query("best"))
  if game is none and best is none { return }
  if GameLink.read(game, best) is some(link) {
    catch_up()
    if would_lose_nights(link) {
      // The offer to undo goes with its tab, which could be closed unseen.
      await until tab.visible
      catch_up()
    }

    carry_in(link)
  } else {
    toasts.show("That link's game can't be read.", kind: :warning)
  }

  // Otherwise a reload or Back would bring the link in again, over whatever has been played since.
  router.replace(address_of(@level))
}

fn would_lose_nights(link: GameLink) -> Bool {
  not @season.mornings.is_empty() and @season.winds() != link.winds
}

fn carry_in(link: GameLink) {
  way_back = if would_lose_nights(link) {
    GameLink { winds, best } = as_link()
    some(Undo { notice: "Your game has been carried over.", winds, best })
  } else {
    none
  }

  replace_game(link.winds, preferred_best: link.best, way_back: way_back)
}

fn as_link() -> GameLink {
  var best = copy @best_match
  best.adopt(@puzzle, @season.winds())
  GameLink { winds: @season.winds(), best: best.winds }
}

live saved_winds = progress.winds_at(@level.id)

// A tab that fell behind would save its old game over the nights that another tab had played.
task follow_other_tabs {
  restart on @saved_winds, tab.visible

  catch_up()
}

// A hidden tab may have been frozen, and not have heard of what the others saved.
fn catch_up() {
  progress.refresh(@level.id)
  winds = @saved_winds else return
  if winds == @season.winds() { return }
  @season = season_of(winds)
  forget_the_moment()
}

pub fn start_over() {
  @next_aim = first_aim
  replace_game([], way_back: Undo { notice: "You've started over.", winds: @season.winds() })
}

// This is a step of its own, so that the winds are checked only when the best changes.
live saved_best = progress.best_at(@level.id)
live best_match = @saved_best.checked(@puzzle)

pub live offers_best = @playback is none
  and @opened is none
  and @best_match.winds is some(winds)
  and winds != @season.winds()

pub fn go_back_to_best() {
  if @offers_best and @best_match.winds is some(winds) {
    way_back = Undo { notice: "You're back at your best.", winds: @season.winds() }
    replace_game(winds, way_back: way_back)
  }
}

// Puts another game in this one's place, saves it, and offers the way back if there is one.
// `preferred_best` takes the place of any best but a higher one.
fn replace_game(winds: [Wind], preferred_best: List<Wind>? = none, way_back: Undo? = none) {
  @season = season_of(winds)
  save_change(preferred_best: preferred_best)
  @undo = way_back
}

// Its ten seconds start afresh each time that the tab is shown.
task offer_to_undo {
  run while tab.visible
  restart on @undo

  notice = @undo?.notice else return
  is_pressed = await toasts.show_with_button(notice, "Undo")
  if @undo.take() is some(before) and is_pressed {
    // The earlier best wins a tie back, but a higher one that a link brought stays.
    replace_game(before.winds, preferred_best: before.best)
  }
}

fn save_change(preferred_best: List<Wind>? = none) {
  forget_the_moment()
  progress.record(@level.id, @puzzle, @season.winds(), preferred_best)
}

// The playback, the open night, the hint and the offer to undo are all about a season that has just
// changed.
fn forget_the_moment() {
  @playback = none
  @opened = none
  @hint = none
  @undo = none
}

pub fn open_night(night: Int) {
  @opened = OpenNight.of(@season, night) else return
  @playback = none
  @hint = none
}

pub fn leave_night() {
  if @opened is none { return }
  @opened = none
  @hint = none
}

pub fn set_clock(tick: Tick) {
  if edit @opened is some(opened) { opened.set_clock(tick) }
}

pub fn set_aim(wind: Wind) {
  if @phase != :aiming { return }
  if edit @opened is some(opened) { opened.set_aim(wind) } else { @next_aim = wind }
}

pub fn turn(points: Int) {
  set_aim(Wind { ..@aim, heading: @aim.heading.turned(points) })
}

pub fn strengthen(amount: Int) {
  set_aim(Wind { ..@aim, force: (@aim.force + amount).clamp(1, strongest) })
}

pub fn blow() {
  if @phase != :aiming { return }
  night = @mornings_seen
  if @opened is none { @season.blow(@aim) } else { @season.change(night, @aim) }
  save_change()
  @playback = Playback(@season, night)
}

pub fn take_back() {
  if not @can_take_back { return }
  @next_aim = @season.take_back() else return
  save_change()
}

pub fn ask_for_hint() {
  if @has_hint { @hint = @puzzle.hint(@season.before(@mornings_seen)) }
}

pub fn replay() {
  if @phase != :finished { return }
  @hint = none
  @playback = Playback(@season, 0)
}

pub fn skip() { @playback = none }

pub fn toggle_tracing() { @is_tracing = not @is_tracing }

pub fn pass_time(seconds: F64) {
  if edit @playback is some(playback) and not playback.play(seconds, @season) { skip() }
}
