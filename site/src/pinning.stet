// Pinning an entry in this courtyard's notebook, and the message that refuses one pin too many.
import widgets/toasts
import ./aim { Aim }
import ./game
import ./saves

pub fn pin(aimed: Aim) {
  if saves.pin(game.level.number, aimed) { dismiss_refusal() } else { show_refusal() }
}

pub fn unpin(aimed: Aim) {
  saves.unpin(game.level.number, aimed)
  dismiss_refusal()
}

pub fn dismiss_refusal() { show_refusal.stop() }

// Stopping this takes its toast away, so there's never more than one, or one that's out of date.
action show_refusal() {
  restart if running

  _ = await toasts.show_with_button("A notebook has only three pins. Unpin one first.", "OK")
}
