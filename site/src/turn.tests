fn Turn.wait(edit self, milliseconds: Int) {
  for _ in 0..milliseconds { @tick() }
}

fn Turn.pour(edit self, milliseconds: Int) {
  @press()
  @wait(milliseconds)
  @release()
}

test "a handful weighs as much as the key was held, apart from the seventh" {
  var turn = Turn(2)
  for held in [400, 800, 1, 1000, 600, 200, 40] { turn.pour(held) }
  expect turn.bowl.handfuls == [100, 200, 30, 250, 150, 50, 420]
}

test "a key that's never let go stops pouring in time to leave six pinches" {
  var turn = Turn(2)
  turn.pour(6000)
  expect turn.bowl.handfuls == [1020] and not turn.is_pouring
}

test "an abandoned bowl is finished in even handfuls" {
  var turn = Turn(2)
  turn.pour(1200)
  turn.wait(7999)
  expect not turn.is_guided
  turn.wait(8000)
  expect turn.bowl.handfuls == [300, 150, 150, 150, 150, 150, 150]
}

test "she can take her hand back from the ghost" {
  var turn = Turn(2)
  turn.pour(1200)
  turn.wait(8400)
  turn.pour(800)
  turn.wait(5000)
  expect turn.bowl.handfuls == [300, 300] and not turn.is_pouring
}
