fn cook(generation: Int, age: Age) -> Cook {
  Cook { generation, recipe: bowl.recipe_of([200 + generation, 100, 200, 200, 100, 200]), age }
}

test "a cook stays until she's silent, however many come after her" {
  var family = Family(cook(1, 139_000))
  for generation in 2..=30 { family.welcome(cook(generation, 0)) }
  expect family.cooks.size == 30

  for _ in 0..1000 { family.grow_older() }
  family.welcome(cook(31, 0))
  expect family.youngest().generation == 31
  expect family.cooks.last()?.generation == 2
}

test "the names come round again" {
  expect [1, 2, 29, 30].map(n => cook(n, 0).name()) == ["Agnes", "Ottilie", "Vesna", "Agnes"]
}
