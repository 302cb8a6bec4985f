// The whole piece: a family sings bowl after bowl, and each time a granddaughter joins in.
import random { Rng }
import ./bowl { Recipe }
import ./fading
import ./family { Cook, Family }
import ./learning
import ./score { Time }
import ./turn { Turn }
import ./voice { Voice }

// The Dorian scale in pure tuning, to the nearest cent: 9/8, 6/5, 4/3, 3/2, 5/3 and 9/5.
const first_recipe: Recipe = bowl.recipe_of([204, 112, 182, 204, 182, 134])

pub type Round {
  pub readonly family: Family,
  // The last cook who made up a recipe of her own. That's the one on the gold studs.
  pub readonly author: Cook,
  pub readonly bowls_finished: Size = 0,
  pub readonly time: Time = 0,
  pub readonly turn: Turn? = none,
  // The listener pressed her key too late to join this bowl, and is still holding it.
  pub readonly is_listener_next: Bool = false,
  rng: Rng,
}
  // The choir never pours its last handful without the listener.
  claim if @turn is some(turn) and @time >= score.last_start { turn.bowl.is_full() }
  claim if @is_listener_next { @time >= score.last_start }
  claim if @turn is some(turn) { turn.generation == @family.cooks[0].generation + 1 }

// The family begins with Agnes, unless a link has given a recipe. That's a friend's, if it isn't
// one of `yours`.
pub fn Round.new(seed: Int, gift: Recipe? = none, yours: [Recipe] = []) -> Round {
  claim result.your_recipe() == if gift is some(recipe) and yours.has(recipe) { gift } else { none }
  claim result.filled_here() is none

  founder = match gift {
    none => Cook { generation: 1, recipe: first_recipe }
    some(recipe) => Cook {
      generation: 1,
      recipe,
      who: if yours.has(recipe) { :you } else { :friend },
    }
  }

  Round { family: Family(founder), author: founder, rng: random.new(seed) }
}

// The recipe on the gold studs, which the family is trying to remember.
pub fn Round.studs(self) -> Recipe { @author.recipe }

// The youngest comes first.
pub fn Round.voices(self) -> List<Voice> {
  claim result.size == @family.cooks.size + (if @turn is none { 0 } else { 1 })
  claim every place, cook in @family.cooks {
    result[result.size - @family.cooks.size + place] == Voice.of(cook, place, @time)
  }

  claim if @turn is some(turn) { result[0] == Voice.of_listener(turn, @time) }

  // No two share a generation, which is how the sound and the window tell them apart.
  claim every elder in 0..result.size {
    every younger in 0..elder { result[younger].generation > result[elder].generation }
  }

  // The closing unison is always perfect.
  claim if @time >= score.landing {
    every voice in result { voice.level == 1200 }
  }

  var voices = List<Voice>()
  if @turn is some(turn) { voices.push(Voice.of_listener(turn, @time)) }
  for place, cook in @family.cooks { voices.push(Voice.of(cook, place, @time)) }
  voices
}

// The listener, as the cook of her latest full bowl. Each of her bowls has its own generation.
fn Round.your_cook(self) -> Cook? {
  latest = @turn?.cook() else @author
  if latest.who == :you { latest } else { none }
}

// The same, unless she's the first cook, whose bowl was filled on an earlier visit.
pub fn Round.filled_here(self) -> Cook? {
  claim if result is some(cook) { cook.who == :you and cook.recipe == @your_recipe() }

  cook = try @your_cook()
  if cook.generation == 1 { none } else { cook }
}

// The recipe that the listener can send to a friend.
pub fn Round.your_recipe(self) -> Recipe? { @your_cook()?.recipe }

// Her recipe is the bowl that she has just filled, and stays so until she fills another.
spec fn Round.offers_latest_bowl(self, earlier: Round) -> Bool {
  if @turn is some(turn) and turn.bowl.is_full() {
    @your_recipe()?.handfuls == turn.bowl.handfuls
  } else {
    @your_recipe() == earlier.your_recipe()
  }
}

// If the listener was having her turn, she still is, with every handful that she had poured.
spec fn Round.continues_turn_of(self, earlier: Round) -> Bool {
  before = earlier.turn else return true
  @turn is some(turn) and turn.keeps(before)
}

// Whether the listener's own handful is falling, or will be when the next bowl begins.
pub fn Round.is_held(self) -> Bool {
  @is_listener_next or (@turn is some(turn) and turn.is_pouring and not turn.has_old_hand)
}

pub fn Round.press(edit self) {
  claim @family == old @family and @time == old @time and @author == old @author
  claim @continues_turn_of(old self) and @offers_latest_bowl(old self)

  // Only a fresh press asks for the next bowl. One that pours a handful, even her seventh, doesn't.
  claim @is_listener_next == (@time >= score.last_start)
  claim if @is_listener_next { @turn == old @turn } else { @turn is not none }
  claim if old @turn is some(turn) and not turn.bowl.is_full() { not @is_listener_next }

  if @time >= score.last_start {
    @is_listener_next = true
  } else if edit @turn is some(turn) {
    turn.press()
  } else {
    @turn = Turn(@family.youngest().generation + 1)
  }
}

pub fn Round.release(edit self) {
  claim @family == old @family and @time == old @time and @author == old @author
  claim @continues_turn_of(old self) and @offers_latest_bowl(old self)
  claim not @is_listener_next and (@turn is none) == (old @turn is none)

  // If she was pouring, the pane that she saw is the handful that she keeps, or else a pinch.
  claim if old @turn is some(before) and before.is_pouring and not before.has_old_hand {
    @turn is some(turn) and turn.bowl.handfuls == before.bowl.handfuls + [max(before.falling(), 30)]
  }

  @is_listener_next = false
  if edit @turn is some(turn) { turn.release() }
}

pub fn Round.tune(edit self, grams: Int) {
  // It touches nobody else's handfuls, and starts neither a turn nor a handful.
  claim identical(self, Round { ..old self, turn: @turn })
  claim @turn?.begun() == old @turn?.begun() and @is_held() == old @is_held()

  // It never changes an earlier handful of hers, or a bowl that she has filled.
  claim if old @turn is some(before) and @turn is some(turn) {
    every i in 0..before.begun() - 1 { turn.bowl.handfuls[i] == before.bowl.handfuls[i] }
  }

  claim @your_recipe() == old @your_recipe()

  claim if old @turn is some(before) and before.is_resting() {
    @turn is some(turn) and turn.bowl.is_tuned_from(before.bowl, grams)
  } else {
    @turn == old @turn
  }

  if edit @turn is some(turn) { turn.tune(grams) }
}

// Whoever filled the latest bowl.
spec fn Round.leader(self) -> Cook { @turn?.cook() else @family.cooks[0] }

// Lets a millisecond pass.
pub fn Round.tick(edit self) {
  // Nobody is caught leaving. She fades by a hair, and is still there unless that made her silent.
  claim every cook in old @family.cooks {
    age = fading.older(cook.age)
    fading.is_gradual(cook.age, age)
      and (fading.loudness(age) == 0 or @family.cooks.has(Cook { ..cook, age }))
  }

  claim @family.is_a_moment_after(old @family)

  // No bowl is cut short. The music only moves forward, until its unison has rung out in full.
  claim @time >= old @time or old @time == score.length - 1
  claim if @time > score.last_start { @time == old @time + 1 }

  // The music only waits for a bowl that isn't full, and that bowl is always nearer to being so.
  claim if old @turn is some(before) and not before.bowl.is_full() {
    @turn is some(turn) and (turn.bowl.is_full() or turn.time_to_fill() < before.time_to_fill())
  } else {
    @time != old @time
  }

  // However the listener hurries it, the choir reaches each note before it goes on to the next.
  claim if score.begun(@time) != score.begun(old @time) { score.is_settled(old @time) }

  // The listener's turn ends only by her joining the family, with the bowl that she poured.
  claim if old @turn is some(turn) and (@turn is none or @time < old @time) {
    any cook in @family.cooks {
      cook.who == :you
        and cook.recipe.handfuls == turn.bowl.handfuls
        and cook.generation == turn.generation
        and turn.age <= cook.age <= turn.age + 1
    }
  }

  spec is_new_bowl = old @time == score.length - 1
  claim if is_new_bowl { @time == 0 } else { @continues_turn_of(old self) }
  claim @bowls_finished == old @bowls_finished + (if is_new_bowl { 1 } else { 0 })
  claim @offers_latest_bowl(old self)

  // The gold studs only move between bowls, and then to the one that she has just filled.
  claim if is_new_bowl and old @turn is some(turn) {
    @author.recipe.handfuls == turn.bowl.handfuls
  } else {
    @author == old @author
  }

  // She fades no faster than the others.
  claim if old @turn is some(before) and @turn is some(turn) and not is_new_bowl {
    before.age <= turn.age <= before.age + 1
  }

  // The next bowl is hers if she asked for it, and time alone never gives her a turn.
  claim @is_listener_next == (old @is_listener_next and not is_new_bowl)
  claim (@turn is not none)
    == if is_new_bowl { old @is_listener_next } else { old @turn is not none }

  // Otherwise a granddaughter sings next, with a slightly different recipe from the last one
  // poured. She never gets the studs' right either, however long ago their author fell silent.
  claim if is_new_bowl and @turn is none {
    child = @family.youngest()
    taught = (old self).leader().recipe
    child.who == :relative
      and child.age == 0
      and child.recipe != taught
      and child.recipe != @author.recipe
      and learning.is_close(child.recipe, taught)
  }

  @family.grow_older()
  if edit @turn is some(turn) { turn.tick() }
  if @time + 1 < score.length { @time = @next_time() } else { @pass_down() }
}

pub fn Round.advance(edit self, milliseconds: Int) {
  // It's that many ticks and nothing else, so all that's claimed of a tick holds on the way.
  claim identical(self, after_ticks(old self, milliseconds))

  claim @bowls_finished >= old @bowls_finished

  // Each cook is older by just that long, and is still there unless she has faded to silence.
  spec elapsed = max(milliseconds, 0)
  claim every cook in old @family.cooks { @family.keeps(cook, elapsed) }

  // The music keeps strict time unless it's following the listener, which the unison never does.
  claim if old @turn is none and not old @is_listener_next {
    @turn is none and @time == (old @time + elapsed) % score.length
  }

  claim if score.last_start <= old @time < score.length - elapsed { @time == old @time + elapsed }

  // Her handfuls are still in her bowl, or in the family with her, for over two minutes.
  claim if old @turn is some(turn) and elapsed <= 130_000 { @remembers(turn, elapsed) }

  for passed in 0..milliseconds {
    invariant identical(self, after_ticks(old self, passed))
    invariant @bowls_finished >= old @bowls_finished
    invariant every cook in old @family.cooks { @family.keeps(cook, passed) }
    invariant if old @turn is none and not old @is_listener_next {
      @turn is none and not @is_listener_next and @time == (old @time + passed) % score.length
    }

    invariant if score.last_start <= old @time < score.length - passed {
      @time == old @time + passed
    }

    invariant if old @turn is some(turn) and passed <= 130_000 { @remembers(turn, passed) }

    @tick()
  }
}

// That turn, from `elapsed` milliseconds ago, is still going on or has made her one of the family.
spec fn Round.remembers(self, earlier: Turn, elapsed: Int) -> Bool {
  oldest = earlier.age + elapsed
  (@turn is some(turn) and turn.keeps(earlier) and turn.age <= oldest)
    or any cook in @family.cooks {
      cook.who == :you
        and cook.generation == earlier.generation
        and cook.recipe.begins_with(earlier.bowl)
        and cook.age <= oldest
    }
}

pub spec fn after_ticks(round: Round, count: Int) -> Round {
  if count <= 0 { round } else { after_tick(after_ticks(round, count - 1)) }
}

fn after_tick(take round: Round) -> Round {
  round.tick()
  round
}

// During the listener's turn, the choir hurries if she's ahead and holds its note if she's behind.
fn Round.next_time(self) -> Int {
  turn = @turn else return @time + 1
  if @time >= score.last_start { return @time + 1 }

  begun = score.begun(@time)
  next_start = score.start_of(begun + 1)
  if turn.begun() <= begun { return min(@time + 1, next_start - 1) }
  if score.is_settled(@time) { next_start } else { @time + 1 }
}

fn Round.pass_down(edit self) {
  if @turn?.cook() is some(listener) {
    @family.welcome(listener)
    @author = listener
  }

  @bowls_finished += 1
  @time = 0

  teacher = @family.youngest()
  generation = teacher.generation + 1
  if @is_listener_next {
    @turn = Turn(generation)
    @is_listener_next = false
  } else {
    @turn = none
    others = @family.cooks.map(cook => cook.recipe) + [@studs()]
    @family.welcome(Cook { generation, recipe: learning.learn(teacher.recipe, others, edit @rng) })
  }
}
