type Gap = Int where 0 <= it <= 400_000
type Gestures = List<Gesture> where it.size <= 16

test "however long the page was stuck, its round comes to where the choir's is" (
  before: Gestures,
  gap: Gap,
  meanwhile: Gestures,
) {
  var page = Round(1), backlog = Backlog()
  for gesture in before { backlog.perform(gesture, edit page) }
  var choir = copy page

  backlog.pass(gap, edit page)
  backlog.pass(16, edit page)
  for gesture in meanwhile { backlog.perform(gesture, edit page) }
  while not backlog.is_empty() { backlog.work_off(edit page) }

  choir.advance(gap + 16)
  for gesture in meanwhile {
    match gesture {
      :press => choir.press()
      :release => choir.release()
      :tune(grams) => choir.tune(grams)
    }
  }

  expect page.voices() == choir.voices() and page.turn == choir.turn
  expect (page.bowls_finished, page.time) == (choir.bowls_finished, choir.time)
}

type Step = taps(u8) | gap(Gap) | stride

// The list of your recipes only looks at the round between one call and the next.
test "no call fills a bowl and then hides it behind another" (steps: [Step; 8]) {
  var round = Round(1), backlog = Backlog(), seen = Set<Int>()
  for step in steps {
    match step {
      :taps(count) => for number in 0..Int(count) % 16 {
        backlog.perform(if number % 2 == 0 { :press } else { :release }, edit round)
        look(round, edit seen)
      }
      :gap(time) => backlog.pass(time, edit round)
      :stride => backlog.work_off(edit round)
    }

    look(round, edit seen)
    for cook in round.family.cooks {
      if cook.who == :you { expect seen.has(cook.generation) }
    }
  }
}

fn look(round: Round, edit seen: Set<Int>) {
  if round.filled_here() is some(cook) { seen.add(cook.generation) }
}

test "an hour is made up a stride at a time, and a tap is poured once that's done" {
  var round = Round(1), backlog = Backlog(), strides = 1
  backlog.pass(3_600_000, edit round)
  backlog.perform(:press, edit round)
  backlog.perform(:release, edit round)
  while not backlog.is_empty() {
    expect round.turn is none
    backlog.work_off(edit round)
    strides += 1
  }

  expect strides == 40 and round.bowls_finished == 257 and round.time == 2000
  expect round.turn?.bowl.handfuls == [30]
}

test "tuning waits its turn among the presses, and neither takes hold nor lets go" {
  var round = Round(1), backlog = Backlog()
  backlog.pass(3_600_000, edit round)
  for gesture in [Gesture.tune(1), :press, :tune(2)] { backlog.perform(gesture, edit round) }
  expect backlog.is_held(round)
  for gesture in [Gesture.release, :tune(-1), :tune(10), :press, :release, :tune(4)] {
    backlog.perform(gesture, edit round)
  }

  expect not backlog.is_held(round)
  while not backlog.is_empty() { backlog.work_off(edit round) }
  expect round.turn?.bowl.handfuls == [40, 34]
}
