// Steps that the page tests share.
import json
import random
import test_tabs { BrowserTab, TestColor, css, open_blank_tab, wait }
import ./paint/frame { Spot }
import ./paint/sketch
import ./rules/levels { numbered }
import ./rules/puzzle { Puzzle }
import ./rules/wind { Heading, Wind }
import ./rules/wind_code

pub const back_to_best = "Back to my best"
pub const carried_over = "Your game has been carried over."

// Opens the page in a new tab. `stored` is put in its browser's storage first, and a hidden tab is
// behind another, as after a middle click.
pub fn open_game(
  address: Str = "/",
  browser: Str = "tab",
  stored: Stored = Stored(),
  window: (Int, Int)? = none,
  has_touch: Bool = false,
  is_hidden: Bool = false,
) -> BrowserTab {
  tab = open_blank_tab(browser: browser)

  // Frames are few, since each one has to be painted.
  tab.set_frame_rate(4)
  for key, text in stored { tab.store(:local, key, text) }
  if window is some((width, height)) { tab.resize(width, height) }
  if has_touch { tab.add_touch_screen() }
  if is_hidden { tab.hide() }
  tab.visit(address)
  wait(500ms)
  tab
}

// Unlike a visit, this keeps the page, and so whatever it hasn't saved.
pub fn go_to(tab: BrowserTab, pond: Int) {
  tab.click("Ponds")
  tab.click(css("a b", text: "{pond}. {numbered[pond - 1].title}"))
}

// Reads winds as the logbook writes them, as in "ESE 4 | SW 3".
pub fn winds_of(text: Str) -> List<Wind> {
  if text.is_empty() { return [] }
  text.split_text(" | ").list().map(written => {
    (label, force) = written.cut(' ')
    Wind {
      heading: Heading.all.first_where(it => it.label == label) else panic("no such heading"),
      force: force?.to_int() else panic("no force"),
    }
  })
}

pub fn written(winds: [Wind]) -> Text {
  winds.map(it => "{it.heading.label} {it.force}").join(" | ")
}

pub fn drawn_wind(edit rng: random.Rng) -> Wind {
  Wind { heading: Heading.n.turned(rng.below(16)), force: rng.between(1, 6) }
}

// What today's page saves for a game. Unless `best` has other winds, a finished game is its own
// best. The older versions' form is only in older_saves.tests.
pub fn save_of(pond: Int, winds: Str, best: Str? = none) -> Text {
  code = wind_code.encode(winds_of(winds))
  best_winds = winds_of(best else winds)
  if best_winds.size < 5 { return json.fill(`{"visit":{"winds":?}}`, code) }
  score = Puzzle(numbered[pond - 1].recipe).score(best_winds)
  best_code = wind_code.encode(best_winds)
  json.fill(`{"visit":{"winds":?,"best":?,"best_winds":?}}`, code, score, best_code)
}

// Saves a game as another tab would. A tab that's frozen doesn't hear of that.
pub fn store_game(
  tab: BrowserTab,
  pond: Int,
  winds: Str,
  best: Str? = none,
  is_heard: Bool = true,
) {
  tab.store(:local, "sailing-stones/{pond}", save_of(pond, winds, best: best), is_heard: is_heard)
}

// A tab that has this game. That's quicker than playing its winds.
pub fn saved_game(pond: Int, winds: Str, best: Str? = none) -> BrowserTab {
  tab = open_game(address: "/?pond={pond}")
  store_game(tab, pond, winds, best: best)
  tab
}

// A tab on pond 1, with a match of 85% and a best of 99%.
pub fn below_its_best() -> BrowserTab {
  saved_game(1, "W 5 | NNW 3 | WSW 3 | NNW 3 | NNW 6", best: "W 5 | NNW 3 | WSW 3 | NNW 3 | W 5")
}

pub fn logged(tab: BrowserTab) -> Text { text_of(tab, ".logbook li b") }
pub fn wind_shown(tab: BrowserTab) -> Text { text_of(tab, "output b") }
pub fn time_shown(tab: BrowserTab) -> Text { text_of(tab, "#clock time") }

// All that a browser has in its storage, by key.
pub type Stored = Map<Text, Text>

pub fn stored_in(tab: BrowserTab) -> Stored {
  Map.of(tab.stored_keys(:local), key => (key, tab.stored(:local, key) else panic("it has gone")))
}

pub fn saved_for(tab: BrowserTab, pond: Int) -> Text? {
  tab.stored(:local, "sailing-stones/{pond}")
}

pub fn best_in_ponds(tab: BrowserTab) -> Text {
  tab.click("Ponds")
  best = text_of(tab, ".best small")
  tab.press("escape")
  best
}

// Makes a link to the game, and gives it as an address that a tab can visit.
pub fn link_from(tab: BrowserTab) -> Text {
  tab.click("Ponds")
  tab.click("Link to this game")
  link = tab.value("This link carries your game to another device")
  expect tab.copied() == link
  tab.press("escape")
  "/?{link.cut('?').1 else ""}"
}

pub fn answer_to(pond: Int) -> List<Wind> { Puzzle(numbered[pond - 1].recipe).answer.winds() }

pub fn text_of(tab: BrowserTab, selector: Str) -> Text { tab.texts(css(selector)).join(" | ") }

// The dial's rings are 7 of its units apart.
pub fn aim(tab: BrowserTab, wind: Wind) {
  tip = wind.heading.step(7 * wind.force)
  tab.point_at(css("#compass"), F64(tip.x), F64(tip.y))
  tab.pointer_down()
  tab.pointer_up()
}

pub fn play(tab: BrowserTab, winds: [Wind]) {
  for wind in winds {
    aim(tab, wind)
    tab.click("Let it blow")
    tab.click("Skip")
  }
}

// Opens a played night, which counts from 1, and blows another wind on it.
pub fn change_night(tab: BrowserTab, night: Int, wind: Str) {
  tab.press("{night}")
  play(tab, winds_of(wind))
}

// The pixel of the pond's canvas that's so many meters east and south of the pond's middle.
pub fn pixel_at(tab: BrowserTab, at: Spot) -> Spot {
  scale = tab.bounding_box(css("#pond")).width / frame.width
  (at - Spot { x: frame.west, y: frame.top }) * scale
}

pub fn color_on_pond(tab: BrowserTab, at: Spot) -> TestColor {
  pixel = pixel_at(tab, at)
  tab.color_at(css("#pond"), pixel.x, pixel.y)
}

pub fn color_in_sketch(tab: BrowserTab, at: Spot) -> TestColor {
  pixel = (at - sketch.page_corner) * (tab.bounding_box(css("#sketch")).width / sketch.page_width)
  tab.color_at(css("#sketch"), pixel.x, pixel.y)
}

pub fn brightness(color: TestColor) -> Int { (color.r + color.g + color.b) / 3 }
