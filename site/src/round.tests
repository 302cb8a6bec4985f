import ./gathering { tap_seven_times }

fn round_after(milliseconds: Int) -> Round {
  var round = Round(1)
  round.advance(milliseconds)
  round
}

fn Round.levels(self) -> List<Int> { @voices().map(voice => voice.level) }

test "the first cook climbs an octave, by the weight of each handful" {
  notes = [1000, 2500, 4000, 5500, 7000, 8500, 10_000, 11_000].flat_map(
    time => round_after(time).levels()
  )
  expect notes == [0, 204, 316, 498, 702, 884, 1018, 1200]
}

test "she slides upward only while the flour falls" {
  // Her first handful begins at 1300, and takes 612 milliseconds.
  halfway = round_after(1606).voices()[0]
  expect halfway.level == 102 and halfway.is_pouring
  expect not round_after(each(1300, 1912)).voices()[0].is_pouring
}

test "her granddaughter joins in with other measures, and they land at the same instant" {
  [young, elder] = round_after(14_000 + 8500).levels() else panic("there are two cooks")
  expect elder == 884 and young != 884
  expect round_after(14_000 + 10_699).levels() == [1199, 1199]
  expect round_after(14_000 + 10_700).levels() == [1200, 1200]
}

test "an older voice comes in after a younger one" {
  expect round_after(14_000 + 1330).voices().map(voice => voice.is_pouring) == [true, false]
}

test "the choir grows to ten voices, and stays at that" {
  generations = round_after(15 * 14_000).voices().map(voice => voice.generation)
  expect generations == [16, 15, 14, 13, 12, 11, 10, 9, 8, 7]
}

test "each cook learns from the one before her, so the mistakes add up" {
  var round = round_after(0), furthest = 0
  for _ in 0..40 {
    taught = round.family.youngest().recipe.handfuls[1]
    round.advance(14_000)
    learned = round.family.youngest().recipe.handfuls[1]
    expect (learned - taught).abs() <= 15
    furthest = max(furthest, (learned - 112).abs())
  }

  expect furthest > 15
}

fn Round.pour(edit self, grams: Int) {
  @press()
  @advance(4 * grams)
  @release()
  @advance(2000)
}

test "the choir waits for you to catch up, and then follows you" {
  var round = round_after(3000)
  round.pour(50)
  expect round.levels() == [50, 316]
  round.pour(300)
  expect round.levels() == [350, 316]
  round.pour(100)
  expect round.levels() == [450, 498]
}

test "your granddaughter learns from you, while you go on singing" {
  var round = round_after(0)
  for grams in [400, 50, 50, 50, 400, 50, 0] { round.pour(grams) }
  expect round.levels() == [1200, 1200]

  round.advance(2000)
  [child, you, _] = round.family.cooks else panic("there are three cooks")
  expect you.name() == "You" and you.recipe.handfuls == [400, 50, 50, 50, 400, 50, 200]
  expect child.recipe != you.recipe and 379 <= child.recipe.handfuls[0] <= 421
}

test "nobody sings your measures again, even if your bowl leaves little room for mistakes" {
  // With this seed, the second granddaughter's first try undoes the mistakes of the first.
  var round = Round(27)
  for grams in [1020, 0, 0, 0, 0, 0, 0] { round.pour(grams) }
  round.advance(16_000)
  [second, first, you, _] = round.family.cooks else panic("there are four cooks")
  expect you.recipe.handfuls == [1020, 30, 30, 30, 30, 30, 30]
  expect first.recipe != you.recipe and second.recipe != you.recipe
}

test "seven quick taps wait on the sixth note until the choir gets there" {
  var round = round_after(0)
  tap_seven_times(edit round)
  round.advance(1400)
  expect round.levels() == [180, 204]
  round.advance(5500)
  expect round.levels() == [1200, 1200]
}

test "a key that's held during the unison waits for the next bowl, and a tap does nothing" {
  var held = round_after(11_000)
  held.press()
  var tapped = copy held
  tapped.release()
  expect held.levels() == [1200]

  held.advance(3400)
  expect held.levels() == [100, 0]
  tapped.advance(3400)
  expect tapped.turn is none and tapped.family.youngest().name() == "Ottilie"
}

test "a key that's still down from your seventh handful starts no new bowl" {
  var round = round_after(0)

  // The choir is either waiting for her, or still far behind.
  rest = each(2000, 0)
  for _ in 0..6 {
    round.press()
    round.release()
    round.advance(rest)
  }

  round.press()
  while round.time < score.landing { round.tick() }
  round.advance(3400)
  expect round.turn is none
  expect round.family.cooks.map(cook => cook.name()) == ["Maud", "You", "Agnes"]

  // Letting go of it at last changes nothing.
  before = round.voices()
  round.release()
  expect round.voices() == before
}

test "a fresh press in your own unison pours the next bowl too" {
  var round = round_after(0)
  for grams in [400, 50, 50, 50, 400, 50, 0] { round.pour(grams) }
  round.press()
  round.advance(score.length - round.time + 400)
  expect round.levels() == [100, 0, 0]
  expect round.family.cooks.map(cook => cook.name()) == ["You", "Agnes"]
}

type Gesture = press | release | wait(u8)

test "whatever you do, every voice only climbs, and the round comes to its unison" (
  gestures: List<Gesture>,
) {
  var round = round_after(0)
  for gesture in gestures {
    before = copy round
    match gesture {
      :press => round.press()
      :release => round.release()
      :wait(time) => round.advance(8 * Int(time))
    }

    if round.time >= before.time {
      for voice in before.voices() {
        expect round.voices()
          .any(now => now.generation == voice.generation and now.level >= voice.level)
      }
    }
  }

  for _ in 0..30 {
    if round.time < score.landing { round.advance(1000) }
  }

  expect round.levels().all(level => level == 1200)
}

test "your granddaughter learns from the weights that you tuned" {
  var tuned = round_after(0), poured = round_after(0)
  for grams in [400, 50, 50, 50, 400, 50, 0] {
    tuned.pour(grams)
    for _ in 0..3 { tuned.tune(10) }
    poured.pour(grams + 30)
  }

  tuned.advance(4000)
  poured.advance(4000)
  expect tuned.your_recipe()?.handfuls == [430, 80, 80, 80, 430, 70, 30]
  expect tuned.family.cooks.map(cook => cook.name()) == ["Maud", "You", "Agnes"]
  expect tuned.family.youngest().recipe == poured.family.youngest().recipe
}

test "you can tune until everyone else has faded away, and the round still goes on" {
  var round = round_after(30_000)
  round.pour(100)
  for _ in 0..40 {
    round.tune(1)
    round.advance(7000)
  }

  expect round.levels()[0] == 140 and not round.family.cooks.any(cook => cook.is_heard())
  while round.turn is not none { round.tick() }
  expect round.family.cooks.map(cook => cook.name()) == ["Rosa", "You"]
}
