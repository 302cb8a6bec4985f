// What one cook is singing at one moment, however the listener has chosen to hear her. A `Part`
// adds that.
import ./bowl { Recipe }
import ./fading { Age }
import ./family { Cook }
import ./score { Time }
import ./turn { Turn }

// The cooks' generations start at 1.
pub const original_generation = 0

// `level` is the flour in her bowl in grams, and her pitch in cents above the low note.
pub type Voice {
  pub readonly generation: Int,
  pub readonly age: Age,
  pub readonly handfuls: List<Int>,
  pub readonly begun: Int,
  pub readonly level: Int,
  pub readonly is_pouring: Bool,
}
  claim 0 <= @begun <= @handfuls.size <= 7
  claim every grams in @handfuls { 0 <= grams <= 1200 }
  // She slides across a pane while its flour falls, and otherwise holds the note at one of its
  // edges.
  claim {
    (from, to) = (edge(@handfuls, max(@begun - 1, 0)), edge(@handfuls, @begun))
    if @is_pouring { from <= @level <= to } else { @level == from or @level == to }
  }

// A pane's edges are in cents, clockwise from the top of the window, which is an octave round.
pub data Pane { from: Int, to: Int }

pub fn Voice.of(cook: Cook, place: Size, time: Time) -> Voice {
  claim result.handfuls == cook.recipe.handfuls and result.age == cook.age
  claim result.generation == cook.generation and result.begun == score.begun(time)

  // Well before the next beat, she has climbed by the whole weight of this handful.
  claim if score.is_settled(time) {
    result.level == edge(cook.recipe.handfuls, score.begun(time))
  }

  claim if time >= score.landing { result.level == 1200 and not result.is_pouring }

  begun = score.begun(time)
  before = cook.recipe.level_after(max(begun - 1, 0))
  grams = if begun == 0 { 0 } else { cook.recipe.handfuls[begun - 1] }
  fallen = if begun == 0 { 0 } else { score.fallen(grams, place, time) }
  Voice {
    generation: cook.generation,
    age: cook.age,
    handfuls: cook.recipe.handfuls,
    begun,
    level: before + fallen,
    is_pouring: 0 < fallen < grams,
  }
}

// The original sings on the beat, and never ages.
pub fn Voice.original(recipe: Recipe, time: Time) -> Voice {
  Voice.of(Cook { generation: original_generation, recipe }, 0, time)
}

pub fn Voice.is_original(self) -> Bool { @generation == original_generation }

// The listener keeps her own time until the last handful, which she pours with everyone else.
pub fn Voice.of_listener(turn: Turn, time: Time) -> Voice {
  claim result.generation == turn.generation and result.age == turn.age

  // Her panes are the handfuls in her bowl, and then the one that's falling.
  claim if turn.is_pouring {
    result.handfuls == turn.bowl.handfuls + [turn.falling()]
  } else {
    result.handfuls == turn.bowl.handfuls
  }

  // She sings the weight of all that has fallen. Her seventh handful waits for the choir's.
  claim if not turn.bowl.is_full() {
    result.level == result.handfuls.sum() and result.is_pouring == turn.is_pouring
  }

  claim if turn.bowl.is_full() and time <= score.last_start {
    result.level == edge(turn.bowl.handfuls, 6)
  }

  claim if turn.bowl.is_full() and time >= score.landing { result.level == 1200 }

  if turn.cook() is some(cook) and time >= score.last_start { return Voice.of(cook, 0, time) }

  var handfuls = turn.bowl.handfuls
  if turn.is_pouring { handfuls.push(turn.falling()) }
  begun = min(handfuls.size, bowl.handful_count - 1)
  level = handfuls[..begun].sum()
  Voice {
    generation: turn.generation,
    age: turn.age,
    handfuls,
    begun,
    level,
    is_pouring: turn.is_pouring,
  }
}

pub fn Voice.panes(self) -> List<Pane> {
  claim result.size == @handfuls.size
  claim every i, pane in result {
    pane.from == edge(@handfuls, i) and pane.to == edge(@handfuls, i + 1)
  }

  claim every i, pane in result { pane.to - pane.from == @handfuls[i] }

  List.filled_by(@handfuls.size, i => Pane {
    from: @handfuls[..i].sum(),
    to: @handfuls[..i + 1].sum(),
  })
}

// Where the first `count` panes end.
spec fn edge(handfuls: [Int], count: Int) -> Int { handfuls[..count].sum() }

// What her age alone gives her, from 0 to 1. She's heard at this if nobody is singled out.
pub fn Voice.usual_loudness(self) -> F64 {
  claim 0.0 <= result <= 1.0
  claim (1e6 * result - F64(fading.loudness(@age))).abs() <= 1e-6
  claim if fading.loudness(@age) == 0 { result == 0.0 }

  fading.fraction(fading.loudness(@age))
}

// The sound takes her brightness, her drift to one side and the size of the crowd from her usual
// loudness, so that mustn't rise or jump either. What you hear her at is covered by
// `listening.never_caught_leaving`.
pub proof fn usual_loudness_falls_gradually(before: Voice, after: Voice) {
  require after.age == fading.older(before.age)

  claim -1e-9 <= before.usual_loudness() - after.usual_loudness() <= 0.000_015 + 1e-9
}
