test "the last handful makes up whatever is missing" {
  expect recipe_of([100, 100, 100, 100, 100, 100]).handfuls == [100, 100, 100, 100, 100, 100, 600]
  expect recipe_of([200, 200, 100, 200, 200, 200]).handfuls == [200, 200, 100, 200, 200, 200, 100]
}

test "a greedy handful leaves a pinch for each of the others" {
  expect recipe_of([5000, 200, 200, 200, 200, 200]).handfuls == [1020, 30, 30, 30, 30, 30, 30]
}

test "an empty hand still pours a pinch" {
  expect recipe_of([0, -5, 29, 30, 31, 0]).handfuls == [30, 30, 30, 30, 31, 30, 1019]
}
