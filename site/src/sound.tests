import test_tabs { wait }
import ./pages { open_game }

type Listener {}

Listener is Loudspeaker {
  fn play(self, _burst: Burst) {}
}

with test_tabs, Loudspeaker = Listener {}

test "the wind doesn't blow on and on in a tab that's hidden" {
  tab = open_game()
  tab.click("Sound")
  tab.click("Let it blow")
  wait(2s)
  tab.hide()
  heard = Loudspeaker.play.calls.size
  wait(1m)
  expect heard > 0 and Loudspeaker.play.calls.size == heard
}
