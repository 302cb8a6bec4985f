// How the listener has chosen to hear the round. It only ever reads a round, so it can't change the
// family.
import ./fading { Share, full_loudness }
import ./family { Cook }
import ./part { Part }
import ./round { Round }
import ./voice { Voice }

const change_time = 500

type Progress = Int where 0 <= it <= change_time

// Cooks are known by their generations. A change of cook sets out from where the last one had got
// to, which the `earlier` fields keep, so nothing jumps however soon it comes.
pub type Listening {
  chosen: Int? = none,
  since_choosing: Progress = change_time,
  earlier_share: Share = full_loudness,
  earlier_prominence: Map<Int, Share> = Map(),
  pub readonly sings_original: Bool = false,
  original_growth: Progress = 0,
}

pub fn Listening.new() -> Listening { Listening {} }

// Her row stays until the bowl ends, even if her life ends sooner.
pub fn can_be_chosen(cook: Cook) -> Bool { cook.age < fading.lifetime }

// Nobody is, once her life is over.
pub fn Listening.singled_out(self, round: Round) -> Cook? {
  round.family.cooks.first_where(cook => cook.generation == @chosen and can_be_chosen(cook))
}

// Singles out the cook of that generation, or ends that if she already is. The listener isn't one
// of the family until her turn is over.
pub fn Listening.choose(edit self, generation: Int, round: Round) {
  if not round.family.cooks.any(cook => cook.generation == generation and can_be_chosen(cook)) {
    return
  }

  @change_to(if @chosen == generation { none } else { some(generation) }, round)
}

pub fn Listening.hear_everyone(edit self, round: Round) {
  if @singled_out(round) is not none { @change_to(none, round) }
}

fn Listening.change_to(edit self, chosen: Int?, round: Round) {
  share = @share_for_others(round)
  prominence = Map.of(round.family.cooks, cook => (cook.generation, @prominence(cook.generation)))
  @chosen = chosen
  @since_choosing = 0
  @earlier_share = share
  @earlier_prominence = prominence
}

pub fn Listening.switch_original(edit self) { @sings_original = not @sings_original }

// All or nothing, except just after it's been switched.
pub fn Listening.original_strength(self) -> Share { share_of(@original_growth) }

pub fn Listening.pass(edit self, milliseconds: Int) {
  require milliseconds >= 0

  step = min(milliseconds, change_time)
  @since_choosing = min(@since_choosing + step, change_time)
  @original_growth =
    (@original_growth + (if @sings_original { step } else { -step })).clamp(0, change_time)
}

// Finishes any change at once.
pub fn Listening.settle(edit self) { @pass(change_time) }

// The youngest comes first, and the original last.
pub fn Listening.parts(self, round: Round) -> List<Part> {
  share = @share_for_others(round)
  var parts = round.voices().map(voice => {
    if voice.generation == round.turn?.generation {
      Part.usual(voice)
    } else {
      @cooks_part(voice, share)
    }
  })

  if @sings_original or @original_growth > 0 { parts.push(@original_part(round)) }
  parts
}

// It sings the recipe on the gold studs.
pub fn Listening.original_part(self, round: Round) -> Part {
  Part { voice: Voice.original(round.author.recipe, round.time), strength: @original_strength() }
}

fn Listening.cooks_part(self, voice: Voice, share: Share) -> Part {
  prominence = @prominence(voice.generation)
  lowered = fading.loudness(voice.age) * share / full_loudness
  Part { voice, strength: mix(lowered, fading.chosen_loudness(voice.age), prominence), prominence }
}

// How much of her usual strength a cook has, if she isn't singled out.
fn Listening.share_for_others(self, round: Round) -> Share {
  share = @singled_out(round).map(cook => fading.share_beside(cook.age)) else full_loudness
  mix(@earlier_share, share, share_of(@since_choosing))
}

fn Listening.prominence(self, generation: Int) -> Share {
  earlier = @earlier_prominence.get(generation) else 0
  mix(earlier, if @chosen == generation { full_loudness } else { 0 }, share_of(@since_choosing))
}

fn share_of(progress: Progress) -> Share { progress * (full_loudness / change_time) }

fn mix(from: Share, to: Share, part: Share) -> Share { from + (to - from) * part / full_loudness }
