// The whole piece: a family sings bowl after bowl, and each time a granddaughter joins in.
import random { Rng }
import ./bowl { Recipe }
import ./fading
import ./family { Cook, Family }
import ./learning
import ./score { Time }
import ./voice { Voice }

// The Dorian scale in pure tuning, to the nearest cent: 9/8, 6/5, 4/3, 3/2, 5/3 and 9/5.
pub const first_recipe: Recipe = bowl.recipe_of([204, 112, 182, 204, 182, 134])

pub type Round { pub readonly family: Family, pub readonly time: Time = 0, rng: Rng }

pub fn Round.new(recipe: Recipe, seed: Int) -> Round {
  Round { family: Family(Cook { generation: 1, recipe }), rng: random.new(seed) }
}

// The youngest comes first.
pub fn Round.voices(self) -> List<Voice> {
  claim result.size == @family.cooks.size

  // The closing unison is always perfect.
  claim if @time >= score.landing {
    every voice in result { voice.level == 1200 }
  }

  var voices = List<Voice>()
  for place, cook in @family.cooks { voices.push(Voice.of(cook, place, @time)) }
  voices
}

// Lets a millisecond pass.
pub fn Round.tick(edit self) {
  // Nobody is caught leaving. She fades by a hair, and is still there unless that made her silent.
  claim every cook in old @family.cooks {
    age = fading.older(cook.age)
    fading.is_gradual(cook.age, age)
      and (fading.loudness(age) == 0 or @family.cooks.has(Cook { ..cook, age }))
  }

  @family.grow_older()
  if @time + 1 < score.length { @time += 1 } else { @pass_down() }
}

pub fn Round.advance(edit self, milliseconds: Int) {
  for _ in 0..milliseconds { @tick() }
}

fn Round.pass_down(edit self) {
  teacher = @family.youngest()
  recipe = learning.learn(teacher.recipe, edit @rng)
  @family.welcome(Cook { generation: teacher.generation + 1, recipe })
  @time = 0
}
