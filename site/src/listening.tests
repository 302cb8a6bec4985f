import ./bowl
import ./score

const agnes = 1
const ottilie = 2
const maud = 3

// A round, and how it's being heard.
data Sitting { round: Round = Round(1), listening: Listening = Listening() }

fn Sitting.wait(edit self, milliseconds: Int) {
  @round.advance(milliseconds)
  @listening.pass(milliseconds)
}

fn Sitting.choose(edit self, generation: Int) { @listening.choose(generation, @round) }

fn Sitting.parts(self) -> List<Part> { @listening.parts(@round) }

fn Sitting.chosen_name(self) -> Text? { @listening.singled_out(@round)?.name() }

fn Sitting.is_as_usual(self) -> Bool {
  @parts().map(part => part.voice) == @round.voices()
    and @parts().all(part => part.strength == fading.loudness(part.voice.age))
}

// In tenths of a percent, youngest first.
fn Sitting.strengths(self) -> List<Int> { @parts().map(part => (part.strength + 500) / 1000) }

fn sitting_at(milliseconds: Int) -> Sitting {
  var sitting = Sitting {}
  sitting.wait(milliseconds)
  sitting
}

test "a chosen cook is a full voice over the others' tenths, until you hear everyone again" {
  var sitting = sitting_at(43_000)
  sitting.choose(agnes)
  sitting.wait(1500)
  expect sitting.strengths() == [96, 78, 61, 1000] and sitting.parts()[3].voice.level == 204

  if each(true, false) {
    sitting.choose(agnes)
  } else {
    sitting.listening.hear_everyone(sitting.round)
  }

  sitting.wait(1000)
  expect sitting.strengths()[3] == 456 and sitting.is_as_usual() and sitting.chosen_name() is none
}

test "she falls evenly from 70 seconds, and the others come back over her last fourteen" {
  var sitting = sitting_at(0), now = 0
  sitting.choose(agnes)
  for (time, hers, theirs) in [
    (70_000, 1000, 0.1),
    (100_500, 564, 0.1),
    (126_000, 200, 0.1),
    (128_500, 164, 0.261),
    (133_000, 100, 0.55),
  ] {
    sitting.wait(time - now)
    now = time
    parts = sitting.parts()
    expect sitting.strengths().last() == hers
    for part in parts[..parts.size - 1] {
      expect (part.heard_loudness() / part.voice.usual_loudness()).is_near(theirs, 0.001)
    }
  }

  sitting.wait(142_500 - now)
  expect sitting.chosen_name() is none and sitting.is_as_usual() and sitting.parts().size == 10
}

test "a change takes half a second" {
  var sitting = sitting_at(42_000)
  sitting.choose(agnes)
  expect sitting.is_as_usual()
  sitting.wait(250)
  expect sitting.strengths()[0] == 548
  sitting.wait(250)
  expect sitting.strengths() == [99, 80, 63, 1000]
}

test "the others stay low as you move from cook to cook, however quickly" {
  var sitting = sitting_at(43_000)
  sitting.choose(agnes)
  sitting.wait(500)
  for generation in [ottilie, maud, agnes, maud] {
    sitting.choose(generation)
    sitting.wait(200)
    expect sitting.strengths()[0] <= 100
  }

  sitting.wait(300)
  expect sitting.chosen_name() == "Maud" and sitting.strengths() == [96, 1000, 61, 46]
}

test "your voice isn't lowered and can't be chosen, until your turn is over" {
  var sitting = sitting_at(15_000)
  sitting.choose(agnes)
  sitting.wait(1000)
  sitting.round.press()
  sitting.wait(800)
  sitting.round.release()
  while sitting.round.turn is some(turn) {
    sitting.choose(turn.generation)
    expect sitting.chosen_name() == "Agnes" and sitting.parts()[0].strength > 980_000
    sitting.wait(100)
  }

  expect sitting.strengths()[1] == 98
  sitting.choose(3)
  expect sitting.chosen_name() == "You"
}

test "a cook whose life ends in the middle of your turn is no longer singled out, and can't be" {
  var sitting = sitting_at(126_000)
  sitting.choose(agnes)
  sitting.round.press()
  sitting.round.release()
  sitting.wait(14_000)
  expect sitting.parts().size == 11 and sitting.chosen_name() is none and sitting.is_as_usual()
  sitting.choose(ottilie)
  sitting.choose(agnes)
  expect sitting.chosen_name() == "Ottilie"
}

test "the original is a full voice on the studs' notes, whoever is singled out" {
  gift = bowl.recipe_of([100, 200, 100, 200, 100, 260])
  var sitting = Sitting { round: Round(1, gift: gift) }
  sitting.wait(180_000)
  sitting.listening.switch_original()
  chosen: Text? = each(none, "Thea")
  if chosen is not none { sitting.choose(8) }
  sitting.wait(4500)
  sitting.choose(sitting.parts()[10].voice.generation)
  original = sitting.parts()[10]
  expect original.voice.handfuls == gift.handfuls and original.voice.level == 100
  expect original.strength == 1_000_000 and sitting.chosen_name() == chosen
  sitting.wait(9000)
  expect sitting.parts().map(part => part.voice.level) == List.filled(11, 1200)

  sitting.listening.switch_original()
  sitting.wait(250)
  expect sitting.strengths()[10] == 500
  sitting.wait(250)
  expect sitting.parts().size == 10
}

test "the original sings Agnes's notes to the end of your bowl, and yours from the next" {
  var sitting = sitting_at(0)
  sitting.listening.switch_original()
  for grams in [100, 200, 100, 200, 100, 260, 0] {
    sitting.round.press()
    sitting.wait(4 * grams)
    sitting.round.release()
  }

  while sitting.round.bowls_finished == 0 {
    [_, hers, original] = sitting.parts() else panic("there are three voices")
    expect original.voice.handfuls == hers.voice.handfuls
      and original.voice.level == hers.voice.level
    sitting.wait(1)
  }

  expect sitting.parts()[3].voice.handfuls == [100, 200, 100, 200, 100, 260, 240]
  sitting.wait(2500)
  expect sitting.parts()[3].voice.level == 100
}

type Step =
  | choose(place: u8)
  | hear_everyone
  | switch_original
  | press
  | release
  | wait(u8)
  | skip(u8)

fn Sitting.take_step(edit self, step: Step) {
  parts = @parts()
  match step {
    :choose(place) => @choose(parts[Int(place) % parts.size].voice.generation)
    :hear_everyone => @listening.hear_everyone(@round)
    :switch_original => @listening.switch_original()
    :press => @round.press()
    :release => @round.release()
    :wait(time) => @wait(Int(time))
    :skip(time) => @wait(200 * Int(time))
  }
}

fn strength_of(voice: Voice, parts: [Part]) -> Int {
  parts.first_where(part => part.voice.generation == voice.generation)?.strength else 0
}

test "whatever you choose, and however soon, no voice jumps" (steps: [Step; 12]) {
  var sitting = sitting_at(100_000)
  for step in steps {
    before = sitting.parts()
    sitting.take_step(step)
    if step is :wait(_) | :skip(_) or sitting.round.time == score.length - 1 { continue }
    sitting.wait(1)
    after = sitting.parts()
    for part in before {
      expect (strength_of(part.voice, after) - part.strength).abs() <= 4100
    }
  }
}
