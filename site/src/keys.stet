// The keyboard's shortcuts.
import widgets/shortcuts { Command }
import ./game

pub type Action =
  | turn_left
  | turn_right
  | stronger
  | weaker
  | blow
  | take_back
  | hint
  | trace
  | open(night: Int)
  | leave

pub const commands: List<Command<Action>> = [
  Command { id: :turn_left, label: "Turn the wind left", keys: "left" },
  Command { id: :turn_right, label: "Turn the wind right", keys: "right" },
  Command { id: :stronger, label: "Blow harder", keys: "up" },
  Command { id: :weaker, label: "Blow more gently", keys: "down" },
  Command { id: :blow, label: "Let it blow, or skip the morning", keys: "b" },
  Command { id: :take_back, label: "Take back a night", keys: "u" },
  Command { id: :hint, label: "Ask for a hint", keys: "h" },
  Command { id: :trace, label: "Trace the sketch over the pond", keys: "t" },
  Command { id: :open(0), label: "Open night 1", keys: "1" },
  Command { id: :open(1), label: "Open night 2", keys: "2" },
  Command { id: :open(2), label: "Open night 3", keys: "3" },
  Command { id: :open(3), label: "Open night 4", keys: "4" },
  Command { id: :open(4), label: "Open night 5", keys: "5" },
  Command { id: :leave, label: "Leave the open night", keys: "escape" },
]

var listener = shortcuts.Listener()

pub fn press(event: KeyEvent) {
  // A held key would otherwise run through all five nights.
  if event.repeat and not event.key.starts_with("Arrow") { return }
  match @listener.press(event, commands) else return {
    :turn_left => game.turn(-1)
    :turn_right => game.turn(1)
    :stronger => game.strengthen(1)
    :weaker => game.strengthen(-1)
    :blow => if game.phase == :watching { game.skip() } else { game.blow() }
    :take_back => game.take_back()
    :hint => game.ask_for_hint()
    :trace => game.toggle_tracing()
    :open(night) => game.open_night(night)
    :leave => game.leave_night()
  }
}
