fn round_after(milliseconds: Int) -> Round {
  var round = Round(first_recipe, 1)
  round.advance(milliseconds)
  round
}

fn Round.levels(self) -> List<Int> { @voices().map(voice => voice.level) }

test "the first cook climbs an octave, by the weight of each handful" {
  notes = [1000, 2500, 4000, 5500, 7000, 8500, 10_000, 11_000].flat_map(
    time => round_after(time).levels()
  )
  expect notes == [0, 204, 316, 498, 702, 884, 1018, 1200]
}

test "she slides upward only while the flour falls" {
  // Her first handful begins at 1300, and takes 612 milliseconds.
  halfway = round_after(1606).voices()[0]
  expect halfway.level == 102 and halfway.is_pouring
  expect not round_after(each(1300, 1912)).voices()[0].is_pouring
}

test "her granddaughter joins in with other measures, and they land at the same instant" {
  [young, elder] = round_after(14_000 + 8500).levels() else panic("there are two cooks")
  expect elder == 884 and young != 884
  expect round_after(14_000 + 10_699).levels() == [1199, 1199]
  expect round_after(14_000 + 10_700).levels() == [1200, 1200]
}

test "an older voice comes in after a younger one" {
  expect round_after(14_000 + 1330).voices().map(voice => voice.is_pouring) == [true, false]
}

test "the choir grows to ten voices, and stays at that" {
  generations = round_after(15 * 14_000).voices().map(voice => voice.generation)
  expect generations == [16, 15, 14, 13, 12, 11, 10, 9, 8, 7]
}
