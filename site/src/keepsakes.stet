// The last ten different bowls that the listener filled, and how they're written down.
import ./bowl { Recipe }
import ./link

const most_kept = 10

// The newest comes first.
pub type Keepsakes { pub readonly recipes: List<Recipe> }
  claim @recipes.size <= 10
  claim every older in 0..@recipes.size {
    every newer in 0..older { @recipes[newer] != @recipes[older] }
  }

pub fn Keepsakes.new() -> Keepsakes { Keepsakes { recipes: [] } }

pub fn Keepsakes.add(edit self, recipe: Recipe) {
  // It goes on top, and the others stay in their order for as far as there's room.
  spec others = (old @recipes).filter(kept => kept != recipe)
  claim @recipes == [recipe] + others[..min(others.size, 9)]

  // A recipe only goes once ten others are newer. Nothing else comes in.
  claim every place, kept in old @recipes {
    @recipes.has(kept) or (place == 9 and not (old @recipes).has(recipe))
  }

  claim every kept in @recipes { kept == recipe or (old @recipes).has(kept) }

  if @recipes.find(recipe) is some(place) {
    @recipes.remove(place)
  } else {
    @recipes.truncate(most_kept - 1)
  }

  @recipes.insert(0, recipe)
}

// Each recipe has a line, so that damage to one doesn't cost the others.
pub fn Keepsakes.write(self) -> Text { @recipes.map(recipe => link.write(recipe)).join("\n") }

// This leaves out any line that isn't a whole recipe.
pub fn read(saved: Str) -> Keepsakes {
  var keepsakes = Keepsakes()
  for line in reverse saved.lines() {
    if link.parse(line) is some(recipe) { keepsakes.add(recipe) }
  }

  keepsakes
}
