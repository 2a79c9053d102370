import test_tabs { css, wait }
import ./pages {
  answer_to, best_in_ponds, color_on_pond, go_to, link_from, logged, open_game, play, saved_game,
  store_game, text_of, wind_shown, winds_of, written,
}
import ./paint/frame { Spot }
import ./rules/levels { numbered }
import ./rules/puzzle { Puzzle }
import ./rules/season { Season }
import ./rules/wind { Heading, Wind }

with test_tabs

test "the ranger's winds earn three stars, and lead on to the next pond" {
  set_time_limit(120s)
  tab = open_game(address: "/?pond=7")
  play(tab, answer_to(7))
  expect text_of(tab, "#score") == "100% match" and tab.is_focused(css("#score"))
  expect tab.attribute(css(".stars"), "aria-label") == "3 of 3 stars"
  expect text_of(tab, ".verdict li") == "Ida 100% | June 100% | Karen 100%"
  tab.click("Next pond")
  expect tab.is_visible("The Racetrack") and tab.is_visible("Night 1 of 5")
  play(tab, answer_to(8))
  tab.click("A wild pond")
  expect tab.address().starts_with("/?pond=wild-")
}

// In meters, with the line that's the same in both pictures counted twice, and 1.44 more matched at
// the start of each extra line:
//          the same   extra in the sketch   extra on the pond   matched / total
//   Agnes  37.5       0                     4.8                  76.3 / 79.7
//   Bea    55.9       15.4                  10.6                114.6 / 137.6
//   Cora   21.7       13.4                  0                    44.8 / 56.8
//   Diane  55.9       8.2                   13.4                114.6 / 133.3
test "a wrong last wind is marked stone by stone, and shown in red" {
  set_time_limit(120s)
  tab = open_game()
  play(tab, answer_to(1)[..4] + [Wind { heading: :nnw, force: 6 }])
  expect text_of(tab, ".verdict li") == "Agnes 95% | Bea 83% | Cora 78% | Diane 85%"
  expect text_of(tab, "#score") == "85% match"
  expect tab.attribute(css(".stars"), "aria-label") == "2 of 3 stars"

  // These are the middles of Bea's fifth and fourth tracks.
  wait(3s)
  astray = color_on_pond(tab, Spot { x: -30.5, y: -11.0 })
  on_the_line = color_on_pond(tab, Spot { x: -26.2, y: -0.6 })
  expect astray.r > 3 * astray.g and on_the_line.r < 2 * on_the_line.g
}

test "trails that only stop short aren't said to be off the sketch" {
  tab = saved_game(1, "W 5 | NNW 3 | WSW 3 | NNW 3 | N 1")
  expect text_of(tab, "#score") == "91% match"
  expect text_of(tab, ".verdict p")
    == "Close. Your trails keep to the sketch, but leave some of it out."
}

test "a fair match has one star and a poor one has none, each with its own remark" {
  set_time_limit(120s)
  tab = open_game(address: "/?pond=5&game=1h1m130z2g")
  expect text_of(tab, "#score") == "78% match"
  expect tab.attribute(css(".stars"), "aria-label") == "1 of 3 stars"
  expect text_of(tab, ".verdict p")
    == "There's a likeness. A hint will say which night went astray."
  tab.visit("/?pond=5&game=1g1m13182g")
  expect text_of(tab, "#score") == "32% match"
  expect tab.attribute(css(".stars"), "aria-label") == "0 of 3 stars"
  expect text_of(tab, ".verdict p") == "Fine trails, but not the ones in the sketch."
  expect best_in_ponds(tab) == "78%"
}

test "whatever the last wind, what the remark says of the trails is so" {
  set_time_limit(120s)
  tab = open_game()
  puzzle = Puzzle(numbered[0].recipe)
  var remarks = Set<Text>()
  for heading in Heading.all {
    for force in [1, 4, 6] {
      winds = puzzle.answer.winds()[..4].list() + [Wind { heading, force }]
      store_game(tab, 1, written(winds))
      marks = puzzle.marks(Season(puzzle.answer.playa, winds: winds).stones())
      has_red = marks.any(mark => not mark.strays.is_empty())
      is_perfect = marks.all(mark => mark.likeness.is_perfect())
      said = text_of(tab, ".verdict p")
      if said.contains("red stretches") { expect has_red }
      if said.contains("keep to the sketch") { expect not has_red and not is_perfect }
      expect said.contains("that's the sketch") == is_perfect
      remarks.add(said)
    }
  }

  expect remarks.size >= 3
}

test "the verdict waits for the fifth morning to end" {
  set_time_limit(120s)
  tab = open_game()
  play(tab, answer_to(1)[..4])
  tab.click("Let it blow")
  wait(5s)
  expect tab.count(css("#score")) == 0
  wait(2s)
  expect tab.count(css("#score")) == 1
}

test "watching again shows each night's wind in turn, and changes nothing" {
  set_time_limit(120s)
  tab = open_game()
  play(tab, answer_to(1))
  tab.click("Watch again")
  expect tab.is_visible("Morning 1 of 5") and wind_shown(tab) == "Toward W | Force 5"
  wait(7s)
  expect tab.is_visible("Morning 2 of 5") and wind_shown(tab) == "Toward NNW | Force 3"
  tab.click("Skip")
  expect text_of(tab, "#score") == "100% match"
  tab.click("Start over")
  expect tab.is_visible("Night 1 of 5") and logged(tab) == ""
}

test "only the verdict has Start over, which puts the aim back and can be undone" {
  set_time_limit(120s)
  tab = open_game(address: "/?pond=5")
  play(tab, winds_of("ESE 4 | SW 4"))
  expect not tab.is_visible("Start over")
  play(tab, winds_of("SSE 3 | WSW 3 | S 6"))
  tab.click("Start over")
  expect wind_shown(tab) == "Toward E | Force 2"
  tab.click("Undo")
  expect text_of(tab, "#score") == "100% match" and tab.is_visible("Start over")
  tab.press("2")
  expect tab.is_visible("Night 2 of 5") and not tab.is_visible("Start over")
}

test "a late click on the button that blows the wind doesn't lose the game for good" {
  set_time_limit(120s)
  tab = saved_game(5, "ESE 4 | SW 4 | SSE 3 | ENE 3")
  tab.click("Let it blow")
  button = tab.bounding_box("Let it blow")
  tab.point_at("Let it blow", button.width - 40.0, button.height - 5.0)
  wait(7s)

  // The verdict has taken the button's place, and "Start over" is under the pointer.
  tab.pointer_down()
  tab.pointer_up()
  expect tab.is_visible("Night 1 of 5")
  tab.click("Undo")
  tab.reload()
  expect logged(tab) == "ESE 4 | SW 4 | SSE 3 | ENE 3 | E 2"
}

test "whichever button is pressed, one more press has the finished game back" {
  set_time_limit(120s)
  tab = saved_game(1, "W 5 | NNW 3 | WSW 3 | NNW 3 | NNW 6")
  for label in tab.texts(css("main button")) {
    tab.click(label)
    if ["Undo", "Skip", "Let it blow"].first_where(it => tab.is_visible(it)) is some(way_back) {
      tab.click(way_back)
    }

    tab.reload()
    expect logged(tab) == "W 5 | NNW 3 | WSW 3 | NNW 3 | NNW 6"
  }
}

test "the offer to undo goes with the next change, so it can't replace some other game" {
  set_time_limit(120s)
  tab = saved_game(1, "W 5 | NNW 3 | WSW 3 | NNW 3 | NNW 6")
  tab.click("Start over")
  expect tab.is_visible("Undo")
  match each("here", "another tab", "another pond") {
    "here" => tab.press("b")
    "another tab" => store_game(tab, 1, "W 5")
    else => go_to(tab, 2)
  }

  wait(1s)
  expect not tab.is_visible("Undo")
}

test "a challenge's link goes when another tab changes the game" {
  tab = saved_game(1, "W 5 | NNW 3 | WSW 3 | NNW 3 | W 6")
  tab.click("Challenge a friend")
  expect tab.count(css(".verdict input")) == 1
  store_game(tab, 1, "W 5 | NNW 3 | WSW 3 | NNW 3 | NNW 6")
  expect text_of(tab, "#score") == "85% match" and tab.count(css(".verdict input")) == 0
}

test "a friend who opens a challenge has the player's trails to match, and not the ranger's" {
  set_time_limit(120s)
  winds = answer_to(2)
  tab = open_game(address: "/?pond=7")
  play(tab, winds)
  tab.click("Challenge a friend")
  (_, query) = (tab.copied() else "").cut('?')
  expect query == "pond=7.1g272c0h11"
  expect tab.value("This link has your trails as its sketch") == tab.copied()

  tab.visit("/?{query else ""}")
  expect tab.is_visible("A friend's trails") and tab.is_visible("Night 1 of 5")
  play(tab, winds)
  expect text_of(tab, "#score") == "100% match" and tab.count(css(".verdict li")) == 8
}

test "a daily pond leads on to a wild one, and has links and a save of its own" {
  set_time_limit(120s)
  tab = open_game(address: "/?pond=2027-01-09&game=1p1n0g1o1c")
  expect text_of(tab, "#score") == "100% match"
  expect tab.is_visible("A wild pond") and not tab.is_visible("Next pond")
  tab.click("Challenge a friend")
  expect (tab.copied() else "").ends_with("/?pond=2027-01-09.1p1n0g1o1c")
  expect link_from(tab) == "/?pond=2027-01-09&game=1p1n0g1o1c&best=1p1n0g1o1c"
  tab.reload()
  expect text_of(tab, "#score") == "100% match"
  expect tab.stored_keys(:local) == ["sailing-stones/2027-01-09"]
  expect tab.stored(:local, "sailing-stones/2027-01-09")
    == `{"visit":{"winds":"1p1n0g1o1c","best":100,"best_winds":"1p1n0g1o1c"}}`
}
