fn Turn.wait(edit self, milliseconds: Int) {
  for _ in 0..milliseconds { @tick() }
}

fn Turn.pour(edit self, milliseconds: Int) {
  @press()
  @wait(milliseconds)
  @release()
}

test "a handful weighs as much as the key was held, apart from the seventh" {
  var turn = Turn(2)
  for held in [400, 800, 1, 1000, 600, 200, 40] { turn.pour(held) }
  expect turn.bowl.handfuls == [100, 200, 30, 250, 150, 50, 420]
}

test "a key that's never let go stops pouring in time to leave six pinches" {
  var turn = Turn(2)
  turn.pour(6000)
  expect turn.bowl.handfuls == [1020] and not turn.is_pouring
}

test "an abandoned bowl is finished in even handfuls" {
  var turn = Turn(2)
  turn.pour(1200)
  turn.wait(7999)
  expect not turn.has_old_hand
  turn.wait(8000)
  expect turn.bowl.handfuls == [300, 150, 150, 150, 150, 150, 150]
}

test "she can take over again from the old hand" {
  var turn = Turn(2)
  turn.pour(1200)
  turn.wait(8400)
  turn.pour(800)
  turn.wait(5000)
  expect turn.bowl.handfuls == [300, 300] and not turn.is_pouring
}

test "tuning changes the handful that she poured last, and the seventh makes up for it" {
  var turn = Turn(2)
  for (held, grams) in [(800, 4), (400, -1), (400, 10), (400, -10), (400, 0), (400, 1), (0, 5)] {
    turn.pour(held)
    turn.tune(grams)
  }

  expect turn.bowl.handfuls == [204, 99, 110, 90, 100, 101, 496]
}

test "tuning stops at a pinch, and in time to leave one for each handful to come" {
  (held, grams, tuned) = each((140, -10, 30), (0, -1, 30), (3780, 10, 950), (6000, 1, 950))
  var turn = Turn(2)
  turn.pour(400)
  turn.pour(held)
  turn.tune(grams)
  expect turn.bowl.handfuls == [100, tuned]
}

test "a change starts her eight seconds afresh, but a press that changes nothing doesn't" {
  var turn = Turn(2)
  turn.pour(124)
  for _ in 0..2 {
    turn.wait(7000)
    turn.tune(-1)
  }

  turn.wait(999)
  expect turn.bowl.handfuls == [30] and not turn.has_old_hand
  turn.wait(1)
  expect turn.has_old_hand
}

test "nothing is tuned while flour falls, or after the old hand until she has poured again" {
  var turn = Turn(2)
  turn.pour(1200)
  turn.press()
  turn.wait(300)
  turn.tune(1)
  turn.pour(300)

  // The old hand's handful falls for 600 milliseconds, and it then rests for 800.
  for time in [8300, 600] {
    turn.wait(time)
    turn.tune(1)
  }

  turn.pour(400)
  turn.tune(1)
  expect turn.bowl.handfuls == [300, 150, 150, 101]
}
