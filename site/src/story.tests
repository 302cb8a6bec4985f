import ./bowl { recipe_of }

test "a descendant is out by the widest gap between the bowls, not between two handfuls" {
  you = Cook { generation: 4, recipe: recipe_of([100, 100, 100, 100, 100, 100]), who: :you }
  caption = inheritance(Cook { generation: 7, recipe: recipe_of([105, 90, 88, 93, 120, 100]) }, you)
  expect caption.title == "Noor, 3 granddaughters later"
  expect caption.text.ends_with(
    "this is your recipe. On the way up, she’s as much as 24 grams out."
  )
}
