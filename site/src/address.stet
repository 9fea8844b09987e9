// The address names the courtyard, so that it can be sent to a friend.
import router
import ./game
import ./levels { Number }
import ./saves

pub fn requested_number() -> Number {
  Number.of(router.query("yard")?.to_int() else 0) else saves.first_unsolved()
}

// Opens a courtyard that the player has picked, and plays its tune.
pub fn go_to(number: Number) {
  game.enter(number)
  router.push("?yard={number}")
  game.listen()
}

task follow {
  restart on router.url

  number = requested_number()
  game.enter(number)
  router.replace("?yard={number}")
}
