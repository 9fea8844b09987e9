// The keyboard's commands. How to play lists them from here too.
import widgets/shortcuts { Command, Listener }
import ./game
import ./in_view

pub type Order = turn(Int) | power(Int) | throw | skip | listen | hint | best | replay

pub const commands: List<Command<Order>> = [
  Command { id: :turn(-1), label: "Aim left", keys: "left" },
  Command { id: :turn(1), label: "Aim right", keys: "right" },
  Command { id: :power(1), label: "Harder", keys: "up" },
  Command { id: :power(-1), label: "Softer", keys: "down" },
  Command { id: :throw, label: "Throw", keys: "t" },
  Command { id: :skip, label: "Skip", keys: "s" },
  Command { id: :listen, label: "Listen", keys: "l" },
  Command { id: :hint, label: "Hint", keys: "h" },
  Command { id: :best, label: "Choose the best", keys: "b" },
  Command { id: :replay, label: "Replay", keys: "r" },
]

var listener = Listener()

pub fn press(key: KeyEvent) {
  order = @listener.press(key, commands) else return
  match order {
    :turn(steps) => game.nudge(turn: steps)
    :power(steps) => game.nudge(power: steps)
    :throw => game.throw()
    :skip => if game.is_throwing { game.skip() } else { return }
    :listen => game.listen()
    :hint => game.take_hint()
    :best => if game.best_entry is some(best) { game.choose(best.aimed) }
    :replay => game.replay()
  }

  // This lets Space and Enter throw next, without taking those keys from the other buttons. Nothing
  // may scroll as a ball leaves or lands.
  in_view.focus_throw(shows_courtyard: order is not (:throw | :skip))
}
