// Several tabs that save to one browser.
import test_tabs { BrowserTab, css, open_blank_tab, wait }
import ./pages { best_in_ponds, logged, text_of }

with test_tabs

// All that a browser has in its storage, by key.
type Stored = Map<Text, Text>

fn stored_in(tab: BrowserTab) -> Stored {
  Map.of(tab.stored_keys(:local), key => (key, tab.stored(:local, key) else panic("it has gone")))
}

// A real tab works on its own copy of the storage, and hears of others' writes a moment later. So
// each of the tabs that act at once has a browser to itself here, until `meet`.
fn open_apart(number: Int, stored: Stored, address: Str, is_hidden: Bool = false) -> BrowserTab {
  tab = open_blank_tab(browser: "copy {number}")
  tab.set_frame_rate(4)
  for key, text in stored { tab.store(:local, key, text) }
  if is_hidden { tab.hide() }
  tab.visit(address)
  tab
}

// Lands what each tab has written since `before`, in turn, and tells them all. Gives the result.
fn meet(tabs: [BrowserTab], before: Stored) -> Stored {
  var after = copy before
  for tab in tabs {
    for key, text in stored_in(tab) {
      if before.get(key) != text { after[key] = text }
    }
  }

  for tab in tabs {
    for key, text in after { tab.store(:local, key, text) }
  }

  after
}

test "links for three ponds that open at once, unseen, are all kept" {
  set_time_limit(120s)
  tabs =
    [3, 4, 5].map(pond => open_apart(pond, Stored(), "/?pond={pond}&game=1h1613", is_hidden: true))
  stored = meet(tabs, Stored())
  wait(5s)
  for tab in tabs { tab.close() }
  later = open_apart(0, stored, "/")
  for pond in [3, 4, 5] {
    later.visit("/?pond={pond}")
    expect logged(later) == "ESE 4 | SW 3 | SSE 3" and later.is_visible("Night 4 of 5")
  }
}

test "links that replace two ponds' games at once both keep their nights and their bests" {
  set_time_limit(120s)
  var before = Stored()
  before["sailing-stones"] = `{"ponds":{"5":{"winds":"1h"},"1":{"winds":"24"}}}`
  fifth = open_apart(5, before, "/?pond=5&game=1h1m13172g&best=1h1m13172g")
  first = open_apart(1, before, "/?pond=1&game=241b171b26&best=241b171b26")
  _ = meet([fifth, first], before)
  for tab in [fifth, first] { tab.reload() }
  expect logged(fifth) == "ESE 4 | SW 4 | SSE 3 | WSW 3 | S 6"
  expect logged(first) == "W 5 | NNW 3 | WSW 3 | NNW 3 | NW 5"
  expect text_of(fifth, "#score") == "100% match" and text_of(first, "#score") == "85% match"
  expect best_in_ponds(first) == "85% | 100%"
}
