// How the listener has chosen to hear the round. It only ever reads a round, so it can't change the
// family.
import ./fading { Share, whole }
import ./family { Cook }
import ./part { Part }
import ./round { Round }
import ./score
import ./voice { Voice }

const change_time = 500

type Progress = Int where 0 <= it <= change_time

// Cooks are known by their generations. A change of cook sets out from where the last one had got
// to, which the `earlier` fields keep, so nothing jumps however soon it comes.
pub type Listening {
  chosen: Int? = none,
  since_choosing: Progress = change_time,
  earlier_share: Share = whole,
  earlier_prominence: Map<Int, Share> = Map(),
  pub readonly sings_original: Bool = false,
  original_growth: Progress = 0,
}

pub fn Listening.new() -> Listening {
  claim result.is_settled() and result.chosen is none and not result.sings_original

  Listening {}
}

// How long the changes that are under way have still to go.
spec fn Listening.time_to_settle(self) -> Int {
  claim 0 <= result <= 500

  switching = if @sings_original { change_time - @original_growth } else { @original_growth }
  max(change_time - @since_choosing, switching)
}

spec fn Listening.is_settled(self) -> Bool { @time_to_settle() == 0 }

// Her row stays until the bowl ends, even if her life ends sooner.
pub fn can_be_chosen(cook: Cook) -> Bool { cook.age < fading.lifetime }

// Nobody is, once her life is over.
pub fn Listening.singled_out(self, round: Round) -> Cook? {
  claim if result is some(cook) { round.family.cooks.has(cook) and cook.generation == @chosen }
  claim every cook in round.family.cooks {
    if cook.generation == @chosen {
      result == if cook.age < 140_000 { some(cook) } else { none }
    }
  }

  round.family.cooks.first_where(cook => cook.generation == @chosen and can_be_chosen(cook))
}

// Singles out the cook of that generation, or ends that if she already is. The listener isn't one
// of the family until her turn is over.
pub fn Listening.choose(edit self, generation: Int, round: Round) {
  spec is_singing = any cook in round.family.cooks {
    cook.generation == generation and cook.age < 140_000
  }

  claim if not is_singing { identical(self, old self) }
  claim if is_singing {
    @chosen == if old @chosen == generation { none } else { some(generation) }
  }

  if not round.family.cooks.any(cook => cook.generation == generation and can_be_chosen(cook)) {
    return
  }

  @change_to(if @chosen == generation { none } else { some(generation) }, round)
}

pub fn Listening.hear_everyone(edit self, round: Round) {
  claim @singled_out(round) is none

  if @singled_out(round) is not none { @change_to(none, round) }
}

fn Listening.change_to(edit self, chosen: Int?, round: Round) {
  share = @share_for_others(round)
  prominence = Map.of(round.family.cooks, cook => (cook.generation, @prominence(cook.generation)))
  @chosen = chosen
  @since_choosing = 0
  @earlier_share = share
  @earlier_prominence = prominence
}

pub fn Listening.switch_original(edit self) { @sings_original = not @sings_original }

// All or nothing, except just after it's been switched.
pub fn Listening.original_strength(self) -> Share { share_of(@original_growth) }

pub fn Listening.pass(edit self, milliseconds: Int) {
  require milliseconds >= 0

  // A change is over in half a second, and time alone undoes none.
  claim @time_to_settle() == max((old self).time_to_settle() - milliseconds, 0)
  claim @chosen == old @chosen and @sings_original == old @sings_original

  step = min(milliseconds, change_time)
  @since_choosing = min(@since_choosing + step, change_time)
  @original_growth =
    (@original_growth + (if @sings_original { step } else { -step })).clamp(0, change_time)
}

// Finishes any change at once.
pub fn Listening.settle(edit self) { @pass(change_time) }

// The youngest comes first, and the original last.
pub fn Listening.parts(self, round: Round) -> List<Part> {
  // Whatever is chosen, the round's voices sing just what they would have.
  spec voices = round.voices()
  claim result.size == voices.size + (if @sings_original or @original_growth > 0 { 1 } else { 0 })
  claim every i, voice in voices { result[i].voice == voice }

  // The sound and the window can still tell them apart, and they all land on one note.
  claim every elder in 0..result.size {
    every younger in 0..elder {
      result[younger].voice.generation > result[elder].voice.generation
    }
  }

  claim if round.time >= score.landing {
    every part in result { part.voice.level == 1200 }
  }

  // The listener is never lowered in her turn, and nor is the original.
  claim if round.turn is some(turn) { result[0].strength == fading.loudness(turn.age) }
  claim if result.size > voices.size { result[voices.size] == @original_part(round) }

  claim if @is_settled() {
    every place, cook in round.family.cooks {
      result[voices.size - round.family.cooks.size + place].strength
        == @settled_strength(cook, round)
    }
  }

  share = @share_for_others(round)
  var parts = round.voices().map(voice => {
    if voice.generation == round.turn?.generation {
      Part.usual(voice)
    } else {
      @cooks_part(voice, share)
    }
  })

  if @sings_original or @original_growth > 0 { parts.push(@original_part(round)) }
  parts
}

pub fn Listening.original_part(self, round: Round) -> Part {
  // It sings the recipe on the gold studs, in time with the choir, as a full voice that never ages.
  claim result.voice.handfuls == round.author.recipe.handfuls
  claim result.voice.begun == score.begun(round.time) and result.voice.age == 0
  claim if @is_settled() {
    result.strength == if @sings_original { 1_000_000 } else { 0 }
  }

  Part { voice: Voice.original(round.studs(), round.time), strength: @original_strength() }
}

fn Listening.cooks_part(self, voice: Voice, share: Share) -> Part {
  prominence = @prominence(voice.generation)
  lowered = fading.loudness(voice.age) * share / whole
  Part { voice, strength: mix(lowered, fading.chosen_loudness(voice.age), prominence), prominence }
}

// How much of her usual strength a cook has, if she isn't singled out.
fn Listening.share_for_others(self, round: Round) -> Share {
  share = @singled_out(round).map(cook => fading.share_beside(cook.age)) else whole
  mix(@earlier_share, share, share_of(@since_choosing))
}

fn Listening.prominence(self, generation: Int) -> Share {
  earlier = @earlier_prominence.get(generation) else 0
  mix(earlier, if @chosen == generation { whole } else { 0 }, share_of(@since_choosing))
}

fn share_of(progress: Progress) -> Share { progress * (whole / change_time) }

fn mix(from: Share, to: Share, part: Share) -> Share { from + (to - from) * part / whole }

// How strongly a member of the family sings, except during a change.
spec fn Listening.settled_strength(self, cook: Cook, round: Round) -> Int {
  if cook.generation == @chosen { return fading.chosen_loudness(cook.age) }
  fading.loudness(cook.age) * @settled_share(round) / 1_000_000
}

spec fn Listening.settled_share(self, round: Round) -> Int {
  if @singled_out(round) is some(chosen) { fading.share_beside(chosen.age) } else { 1_000_000 }
}

// This is about the strength that you hear, whoever is singled out. Left alone for a millisecond,
// no member of the family loses more than 1.5% of a full voice a second, and she only goes once
// she's silent. That holds as the chosen cook goes, too.
pub proof fn never_caught_leaving(listening: Listening, before: Round, after: Round, cook: Cook) {
  require after.family.is_a_moment_after(before.family) and before.family.cooks.has(cook)

  // Only a cook who has been born can be chosen.
  require if listening.chosen is some(generation) {
    generation <= before.family.cooks[0].generation
  }

  older = Cook { ..cook, age: fading.older(cook.age) }
  claim listening.settled_strength(cook, before) - listening.settled_strength(older, after) <= 15
  claim after.family.cooks.has(older) or listening.settled_strength(older, after) == 0

  (share, next_share) = (listening.settled_share(before), listening.settled_share(after))
  lowering_is_gradual(fading.loudness(cook.age), fading.loudness(older.age), share, next_share)
}

proof fn lowering_is_gradual(usual: Int, next_usual: Int, share: Int, next_share: Int) {
  require 0 <= next_usual <= usual <= next_usual + 15 and 0 <= share <= next_share <= 1_000_000

  claim usual * share / 1_000_000 - next_usual * next_share / 1_000_000 <= 15
}

// Only a chosen cook is above 1% in her last fourteen seconds.
pub proof fn leaves_softly(listening: Listening, round: Round, cook: Cook) {
  require cook.age >= 126_000 and cook.generation != listening.chosen

  claim listening.settled_strength(cook, round) <= 10_000
}
