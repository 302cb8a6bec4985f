// How a recipe changes when it's learned by watching.
import random { Rng }
import ./bowl { Bowl, Recipe, handful_count }

const most_percent = 3
const most_slip = 9

// How much larger a learner's hands are than her teacher's, in percent.
type HandSize = Int where -most_percent <= it <= most_percent

// The grams by which she misremembers one handful.
type Slip = Int where -most_slip <= it <= most_slip

// No note of one recipe is as much as a semitone from the same note of the other.
pub spec fn is_close(a: Recipe, b: Recipe) -> Bool {
  every count in 0..=7 { -100 < a.level_after(count) - b.level_after(count) < 100 }
}

// A second mistake can undo the first, so `others` lists the recipes that she mustn't come back to.
pub fn learn(taught: Recipe, others: [Recipe], edit rng: Rng) -> Recipe {
  claim result != taught and not others.has(result) and is_close(result, taught)

  loop {
    hands = draw_hands(taught, edit rng)
    var slips = List<Slip>()
    for _ in 1..handful_count { slips.push(rng.between(-most_slip, most_slip)) }
    learned = imitate(taught, hands, slips)
    if learned != taught and not others.has(learned) { return learned }
  }
}

fn imitate(taught: Recipe, hands: HandSize, slips: [Slip]) -> Recipe {
  require slips.size == handful_count - 1

  claim is_close(result, taught)

  var bowl = Bowl()
  for index, slip in slips {
    invariant bowl.handfuls.size == index

    // Each note is out by at most her hands' share of it, and the slips so far.
    invariant every count in 0..=index {
      100 * (bowl.level_after(count) - taught.level_after(count)).abs()
        <= most_percent * taught.level_after(count) + 100 * most_slip * count
    }

    watched = taught.handfuls[index]
    prove taught.level_after(index + 1) == taught.level_after(index) + watched
    bowl.add(watched + watched * hands / 100 + slip)
  }

  bowl.add(bowl.room())
  bowl
}

// A teacher whose last handful is heavy has small hands, so her learner's are likelier to be
// larger. Without that pull, a long line of cooks would end up with all of its flour in the last
// handful.
fn draw_hands(taught: Recipe, edit rng: Rng) -> HandSize {
  even_share = bowl.full_weight / handful_count
  percent = rng.between(1, most_percent)
  if rng.below(2 * even_share) < taught.handfuls[handful_count - 1] { percent } else { -percent }
}
