import vectors { vec2 }

test "every aim can be had by pointing at its arrow's tip" (aimed: Aim) {
  expect Aim.toward(aimed.arrow_tip()) == aimed
}

test "pointing behind the thrower or out of reach gives the nearest aim" {
  expect Aim.toward(vec2(490.0, 620.0)) == Aim { turn: -170, power: 1 }
  expect Aim.toward(vec2(500.0, -900.0)) == Aim { turn: 0, power: 100 }
}
