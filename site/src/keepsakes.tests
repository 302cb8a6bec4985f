fn beginning_with(grams: Int) -> Recipe { bowl.recipe_of([grams, 100, 100, 100, 100, 100]) }

fn Keepsakes.first_handfuls(self) -> List<Int> { @recipes.map(recipe => recipe.handfuls[0]) }

test "the last ten of eleven bowls are kept, and one that's filled again moves to the top" {
  var kept = Keepsakes()
  for grams in 101..=111 { kept.add(beginning_with(grams)) }
  expect kept.first_handfuls() == [111, 110, 109, 108, 107, 106, 105, 104, 103, 102]
  kept.add(beginning_with(105))
  expect kept.first_handfuls() == [105, 111, 110, 109, 108, 107, 106, 104, 103, 102]
}

type Grams = Int where 100 <= it <= 113

test "saved after every bowl, the list is the last ten different ones" (bowls: [Grams; 30]) {
  var saved = ""
  for count, grams in bowls {
    var kept = read(saved)
    kept.add(beginning_with(grams))
    saved = kept.write()

    var model = List<Int>()
    for earlier in reverse bowls[..count + 1] {
      if model.size < 10 and not model.has(earlier) { model.push(earlier) }
    }

    expect read(saved).first_handfuls() == model
  }
}

test "any recipes read back gram for gram" (measures: List<[u8; 6]>) {
  var kept = Keepsakes()
  for six in measures { kept.add(bowl.recipe_of(six.map(grams => Int(grams)))) }
  expect read(kept.write()).recipes == kept.recipes
}

test "a damaged line is left out, and costs no other" {
  damaged = each(
    "",
    "\{bread]",
    "100-200-100-200-100-260-239",
    "29-271-100-200-100-260-240",
    "200-200-200-200-200-200",
    "30-195-195-195-195-195-195",
  )
  kept = read("30-195-195-195-195-195-195\n{damaged}\n1020-30-30-30-30-30-30")
  expect kept.first_handfuls() == [30, 1020]
}

fn filled_in_turn(bowls: [Grams]) -> Keepsakes {
  var kept = Keepsakes()
  for grams in bowls { kept.add(beginning_with(grams)) }
  kept
}

test "late bowls go where they'd be if they had been saved at once" (
  earlier: List<Grams>,
  late: List<Grams>,
  since: List<Grams>,
) {
  (saved, saved_now) = (filled_in_turn(earlier), filled_in_turn(earlier + since))
  failure = FailedSave { wanted: filled_in_turn(earlier + late), found: saved }

  // A bowl that was filled again can't be noticed, if what's saved would be the same without that.
  var unseen = since.size
  while filled_in_turn(earlier + since[unseen..]) != saved_now { unseen -= 1 }
  expect failure.merged_with(saved_now) == filled_in_turn(earlier + late + since[unseen..])
}

test "a bowl that another tab filled again is newer than a late one, even in tenth place" {
  failure = FailedSave {
    wanted: filled_in_turn([103, 104, 113]),
    found: filled_in_turn([103, 104]),
  }

  saved_now = filled_in_turn([103, 104, 103, 102, 109, 106, 110, 107, 101, 105, 108, 100])
  expect failure.merged_with(saved_now) == saved_now
}

test "where there's no room, the late bowls wait one by one, oldest first" {
  saved = filled_in_turn([101, 103])
  var list = filled_in_turn([100, 101, 102, 103, 104, 105]), tries = List<List<Int>>()
  while list.leave_out_late_bowl(saved) { tries.push(list.first_handfuls()) }
  expect tries == [[105, 104, 103, 102, 101], [105, 104, 103, 101], [105, 103, 101]]
}
