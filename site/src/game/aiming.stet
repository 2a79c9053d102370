// Aiming and blowing a wind, on the next night or on a played one that's been opened.
part of game

const first_aim = Wind { heading: :e, force: 2 }

// The aim for the next unplayed night, which waits while an earlier one is open.
var next_aim = first_aim
pub var opened: OpenNight? = none

// An open night is one that was played, and no morning plays while it's open.
tested claim if @opened is some(opened) {
  opened.night < @season.mornings.size and @playback is none
}

pub live opened_night = @opened?.night
pub live aim = @opened?.aim else @next_aim

// The wind that's blowing, or else the one that's being aimed.
pub live wind = @playback?.morning.wind else @aim

pub live is_untouched = @season.mornings.is_empty() and @aim == first_aim

// The morning that's about to begin, or the last one if there are no more.
pub live resting = if @season.is_over() and @opened is none {
  @season.mornings[@season.mornings.size - 1]
} else {
  @season.dawn(@opened_night else @season.mornings.size, @aim)
}

// The open night's morning, at the time on its clock.
pub live on_the_clock = @opened?.shown(@season)

pub fn open_night(night: Int) {
  @opened = OpenNight.of(@season, night) else return
  @playback = none
  @hint = none
}

pub fn leave_night() {
  if @opened is none { return }
  @opened = none
  @hint = none
}

pub fn set_clock(tick: Tick) {
  if edit @opened is some(opened) { opened.set_clock(tick) }
}

pub fn set_aim(wind: Wind) {
  if @phase != :aiming { return }
  if edit @opened is some(opened) { opened.set_aim(wind) } else { @next_aim = wind }
}

pub fn turn(points: Int) {
  set_aim(Wind { ..@aim, heading: @aim.heading.turned(points) })
}

pub fn strengthen(amount: Int) {
  set_aim(Wind { ..@aim, force: (@aim.force + amount).clamp(1, strongest) })
}

pub fn blow() {
  if @phase != :aiming { return }
  night = @mornings_seen
  if @opened is none { @season.blow(@aim) } else { @season.change(night, @aim) }
  save_change()
  @playback = Playback(@season, night)
}

pub live can_take_back = not @season.mornings.is_empty() and @opened is none

pub fn take_back() {
  if not @can_take_back { return }
  @next_aim = @season.take_back() else return
  save_change()
}
