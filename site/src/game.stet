// The game that's being played. This file has the pond, its season and its score, and each part in
// game/ has one subject's state and moves.
import router
import tab
import widgets/toasts
import ./open_night { OpenNight }
import ./playback { Playback }
import ./progress
import ./rules/game_link { GameLink }
import ./rules/levels { Level, find_level }
import ./rules/morning { Tick }
import ./rules/puzzle { Hint, Mark, Puzzle, score_of }
import ./rules/season { Season }
import ./rules/wind { Wind, strongest }
import ./rules/wind_code

part game/address, game/carrying, game/other_tabs, game/replacing, game/aiming, game/watching

pub var level = level_in_address() else progress.first_without_a_star()
pub var puzzle = Puzzle(@level.recipe)
pub var season = saved_season()

// The player and the sketch are on the same pond.
tested claim @season.playa == @puzzle.answer.playa and @puzzle.answer.is_over()

pub type Phase = aiming | watching | finished

pub live phase: Phase = if @playback is not none {
  :watching
} else if @season.is_over() and @opened is none {
  :finished
} else {
  :aiming
}

// How many mornings come before the one that's being aimed or watched.
pub live mornings_seen = @playback?.night else @opened_night else @season.mornings.size

pub live sketched_stones = @puzzle.sketched.map(i => copy @puzzle.answer.stones()[i])

pub live marks: List<Mark> = if @season.is_over() { @puzzle.marks(@season.stones()) } else { [] }

pub live score = if @season.is_over() { some(score_of(@marks)) } else { none }

// What the ranger said about the season as it stands, or as it stood on the open night.
pub var hint: Hint? = none

pub live has_hint = @phase == :aiming or (@phase == :finished and @score != 100)

pub fn ask_for_hint() {
  if @has_hint { @hint = @puzzle.hint(@season.before(@mornings_seen)) }
}

// Whether the sketch is laid over the pond.
pub var is_tracing = true

pub fn toggle_tracing() { @is_tracing = not @is_tracing }

fn season_of(winds: [Wind]) -> Season { Season(@puzzle.answer.playa, winds: winds) }
fn saved_season() -> Season { season_of(progress.winds_at(@level.id) else []) }

fn save_change(preferred_best: List<Wind>? = none) {
  forget_the_moment()
  progress.record(@level.id, @puzzle, @season.winds(), preferred_best)
}

// The playback, the open night, the hint and the offer to undo are all about a season that has just
// changed.
fn forget_the_moment() {
  @playback = none
  @opened = none
  @hint = none
  @undo = none
}
