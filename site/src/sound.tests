import test_tabs { css, wait }
import ./pages { aim, answer_to, open_game }

type Listener {}

Listener is Loudspeaker {
  fn play(self, _burst: Burst) {}
}

with test_tabs, Loudspeaker = Listener {}

fn times_heard(burst: Burst) -> Int { Loudspeaker.play.calls.count(it => it.args.burst == burst) }

test "the wind doesn't blow on and on in a tab that's hidden" {
  tab = open_game()
  tab.click("Sound")
  tab.click("Let it blow")
  wait(2s)
  tab.hide()
  heard = Loudspeaker.play.calls.size
  wait(1m)
  expect heard > 0 and Loudspeaker.play.calls.size == heard
}

test "a morning is silent whenever it's hidden, and all its sounds are heard once it's shown" {
  set_time_limit(120s)
  tab = open_game(address: "/?pond=4")
  tab.click("Sound")
  aim(tab, answer_to(4)[0])
  tab.click("Let it blow")
  for _ in 0..16 {
    wait(500ms)
    tab.hide()
    heard = Loudspeaker.play.calls.size
    wait(5s)
    expect Loudspeaker.play.calls.size == heard
    tab.show()
  }

  expect tab.has_text(css("#status"), "The ice split around Karen at 8:42.")
  expect times_heard(crack) == 1 and times_heard(crunch) >= 1 and times_heard(gust(4.0)) >= 5
}
