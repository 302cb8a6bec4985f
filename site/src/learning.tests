import ./bowl { recipe_of }

test "larger hands leave less for the last handful, and smaller ones leave more" {
  taught = recipe_of([200, 100, 200, 200, 100, 200])
  slips: List<Slip> = [0, 0, 5, 0, -9, 0]
  expect imitate(taught, 3, slips).handfuls == [206, 103, 211, 206, 94, 206, 174]
  expect imitate(taught, -2, slips).handfuls == [196, 98, 201, 196, 89, 196, 224]
}

test "a recipe of pinches is still changed by every learner" (seed: u16) {
  var rng = random.new(seed)
  taught = recipe_of([each(0, 1200), 0, 0, 0, 0, 0])
  expect learn(taught, [], edit rng) != taught
}

test "even a recipe of pinches can be got wrong in more ways than a family has cooks" {
  var rng = random.new(1), others = List<Recipe>()
  heaviest = each(0..7)
  taught = recipe_of(List.filled_by(6, i => if i == heaviest { 1200 } else { 0 }))
  for _ in 0..100 { others.push(learn(taught, others, edit rng)) }
  expect Set.of(others.map(recipe => recipe.handfuls)).size == 100
}

test "after five hundred generations the last handful hasn't taken over" {
  var rng = random.new(each(1..=5))
  var recipe = recipe_of([200, 100, 200, 200, 100, 200])
  for _ in 0..500 {
    recipe = learn(recipe, [], edit rng)
    expect recipe.handfuls[6] < 480
  }
}
