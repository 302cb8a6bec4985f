// Tells what's happening, in words.
import ./bowl { Recipe, handful_count }
import ./family { Cook }
import ./round { Round }
import ./score
import ./turn { Turn }

pub data Caption { title: Text, text: Text }

pub fn caption(round: Round, sings_original: Bool = false) -> Caption {
  if round.is_listener_next {
    return Caption {
      title: "You’re next",
      text: "Keep holding. Your flour will fall as soon as this note has rung out.",
    }
  }

  if round.time >= score.last_start { return closing(round, sings_original) }
  if round.turn is some(turn) { return instructions(turn) }

  cook = round.family.youngest()
  if cook.generation == round.author.generation {
    opening(cook)
  } else {
    inheritance(cook, round.author)
  }
}

fn opening(cook: Cook) -> Caption {
  Caption {
    title: match cook.who {
      :relative => "{cook.name()} never owned a scale"
      :you => "You poured this once before"
      :friend => "A friend poured this for you"
    },
    text: "A voice climbs by the weight of each handful. Seven fill the bowl, and bring it up an octave.",
  }
}

fn inheritance(cook: Cook, author: Cook) -> Caption {
  whose = match author.who {
    :relative => "{author.name()}’s"
    :you => "your"
    :friend => "your friend’s"
  }

  gap = widest_gap(cook.recipe, author.recipe)
  Caption {
    title: "{cook.name()}, {descent(cook.generation - author.generation, whose)}",
    text: "She learned by watching, and swears that this is {whose} recipe. On the way up, she’s as much as {gap.with_noun("gram", "grams")} out.",
  }
}

// Each cook is the granddaughter of the one before.
fn descent(steps: Int, whose: Str) -> Text {
  if steps == 1 { "{whose} granddaughter" } else { "{steps} granddaughters later" }
}

// The most that the two bowls differ by, after the same number of handfuls.
fn widest_gap(a: Recipe, b: Recipe) -> Int {
  var widest = 0
  for count in 1..handful_count {
    widest = max(widest, (a.level_after(count) - b.level_after(count)).abs())
  }

  widest
}

// How many cents each of her notes is above or below the gold studs.
pub fn drift(recipe: Recipe, studs: Recipe) -> Text {
  List
    .filled_by(handful_count, i => signed(recipe.level_after(i + 1) - studs.level_after(i + 1)))
    .join(" ")
}

fn signed(cents: Int) -> Text {
  if cents > 0 { "+{cents}" } else if cents < 0 { "−{-cents}" } else { "0" }
}

fn closing(round: Round, sings_original: Bool) -> Caption {
  voices = round.voices()
  heard = voices.count(voice => voice.usual_loudness() > 0.0) + (if sings_original { 1 } else { 0 })
  missing = voices[0].handfuls[handful_count - 1]
  cook = round.turn?.cook() else round.family.youngest()
  who = if cook.who == :you { "You make" } else { "{cook.name()} makes" }
  ending = if heard == 1 { "the bowl is full" } else { "{heard} voices land on one pure note" }

  Caption {
    title: "The last handful, by feel",
    text: "{who} up the missing {missing} grams, and {ending}.",
  }
}

fn instructions(turn: Turn) -> Caption {
  if turn.bowl.is_full() {
    return Caption {
      title: "Your last handful is ready",
      text: "It will fall when the others have caught up.",
    }
  }

  // A pinch in a bowl that's nearly full can't go either way.
  can_tune = turn.can_tune(-1) or turn.can_tune(1)
  text = if turn.has_old_hand {
    "An old hand has closed over yours, to finish the bowl. Hold to take over again."
  } else if turn.bowl.handfuls_left() == 1 {
    "Press once more. You’ll judge this one by feel, and it will come out right."
      + (if can_tune { " Until then, you can tune your sixth." } else { "" })
  } else if turn.bowl.room() == bowl.pinch {
    "The bowl is nearly full, so there’s only room for pinches now."
      + (if can_tune { " Tune down to make more room." } else { "" })
  } else {
    "Hold to pour, and let go to keep the note. The longer you hold, the higher you climb. Then tune it, gram by gram."
  }

  Caption { title: "Your handful {turn.bowl.handfuls.size + 1} of {handful_count}", text }
}
