test "any recipe reads back from its link" (a: u8, b: u8, c: u8, d: u16, e: u8, f: u8) {
  recipe = bowl.recipe_of([a, b, c, d, e, f])
  expect parse(write(recipe)) == recipe
}

test "a link has to be seven real handfuls that fill the bowl" {
  expect parse("100-200-100-200-100-250-250")?.handfuls == [100, 200, 100, 200, 100, 250, 250]
  broken = each(
    "",
    "bread",
    "100-200-100-200-100-250-25",
    "200-200-200-200-200-200",
    "1-299-100-200-100-250-250",
    "9223372036854775807-1-1-1-1-1-1",
  )
  expect parse(broken) is none
}
