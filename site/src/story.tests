import ./bowl { recipe_of }

test "a descendant is out by the widest gap between the bowls, not between two handfuls" {
  you = Cook { generation: 4, recipe: recipe_of([100, 100, 100, 100, 100, 100]), who: :you }
  caption = inheritance(Cook { generation: 7, recipe: recipe_of([105, 90, 88, 93, 120, 100]) }, you)
  expect caption.title == "Noor, 3 granddaughters later"
  expect caption.text.ends_with(
    "this is your recipe. On the way up, she’s as much as 24 grams out."
  )
}

test "a cook who fell silent during a slow turn isn't counted in the unison" {
  var round = Round(1)
  round.advance(126_000)
  round.press()
  round.release()
  while round.time < score.landing { round.tick() }
  expect round.voices().size == 11 and caption(round).text.contains("and 10 voices land")
}

test "a cook's drift is that of her notes, not of her handfuls" {
  studs = recipe_of([100, 100, 100, 100, 100, 100])
  expect drift(recipe_of([112, 85, 103, 100, 90, 100]), studs) == "+12 −3 0 0 −10 −10 0"
}

// You've poured these weights, and let go.
fn words_after(weights: [Int]) -> Text {
  var round = Round(1)
  for grams in weights {
    round.press()
    round.advance(4 * grams)
    round.release()
  }

  caption(round).text
}

test "the instructions mention tuning, unless there's nothing to tune" {
  expect words_after([200]).ends_with("Then tune it, gram by gram.")
  expect words_after([1020]).ends_with("Tune down to make more room.")
  expect words_after([200, 30, 30, 30, 30, 30]).ends_with("Until then, you can tune your sixth.")
  expect words_after([1020, 30]).ends_with("only room for pinches now.")
  expect words_after([1020, 30, 30, 30, 30, 30]).ends_with("it will come out right.")
}
