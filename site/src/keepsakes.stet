// The last ten different bowls that the listener filled, and how they're written down.
import ./bowl { Recipe }
import ./link

const most_kept = 10

// The newest comes first.
pub type Keepsakes { pub readonly recipes: List<Recipe> }
  claim @recipes.size <= 10
  claim every older in 0..@recipes.size {
    every newer in 0..older { @recipes[newer] != @recipes[older] }
  }

pub fn Keepsakes.new() -> Keepsakes { Keepsakes { recipes: [] } }

pub fn Keepsakes.add(edit self, recipe: Recipe) {
  // It goes on top, and the others stay in their order for as far as there's room.
  spec others = (old @recipes).filter(kept => kept != recipe)
  claim @recipes == [recipe] + others[..min(others.size, 9)]

  // A recipe only goes once ten others are newer. Nothing else comes in.
  claim every place, kept in old @recipes {
    @recipes.has(kept) or (place == 9 and not (old @recipes).has(recipe))
  }

  claim every kept in @recipes { kept == recipe or (old @recipes).has(kept) }

  if @recipes.find(recipe) is some(place) {
    @recipes.remove(place)
  } else {
    @recipes.truncate(most_kept - 1)
  }

  @recipes.insert(0, recipe)
}

// Shortens a list that there's no room to save. Its top bowl is the new one, and any other that
// isn't in `saved` is late. The oldest of those has to wait. This returns false if there are none.
pub fn Keepsakes.leave_out_late_bowl(edit self, saved: Keepsakes) -> Bool {
  claim @recipes.size == old @recipes.size - (if result { 1 } else { 0 })

  // Neither the new bowl nor one that's already saved ever makes way.
  claim @recipes.first() == (old @recipes).first()
  claim every kept in old @recipes { @recipes.has(kept) or not saved.recipes.has(kept) }

  place = @recipes.find_last_where(recipe => not saved.recipes.has(recipe)) else return false
  if place == 0 { return false }
  @recipes.remove(place)
  true
}

// This list, once the first `count` of another have been added, oldest first.
fn Keepsakes.topped_with(self, other: Keepsakes, count: Int) -> Keepsakes {
  require 0 <= count <= other.recipes.size
  claim every place in 0..count { result.recipes.get(place) == other.recipes[place] }
  claim every kept in @recipes { result.recipes.has(kept) or result.recipes.size == 10 }
  claim every kept in result.recipes { @recipes.has(kept) or other.recipes[..count].has(kept) }

  var topped = self, left = count
  while left > 0 {
    invariant 0 <= left <= count and topped.recipes.size >= count - left
    invariant every place in 0..count - left {
      topped.recipes[place] == other.recipes[left + place]
    }

    left -= 1
    topped.add(other.recipes[left])
  }

  topped
}

// The list that a tab wanted to save, and the one that it found in storage afterwards.
pub data FailedSave { wanted: Keepsakes, found: Keepsakes }

// What other tabs have saved since then is newer, so it goes on top.
pub fn FailedSave.merged_with(self, saved_now: Keepsakes) -> Keepsakes {
  // No bowl that another tab has saved meanwhile is lost, or even moved down.
  claim every place, recipe in saved_now.recipes {
    @found.recipes.has(recipe) or result.recipes.get(place) == recipe
  }

  // One of this tab's only goes from a full list. Nothing else comes in.
  claim every recipe in @wanted.recipes { result.recipes.has(recipe) or result.recipes.size == 10 }
  claim every recipe in result.recipes {
    @wanted.recipes.has(recipe) or saved_now.recipes.has(recipe)
  }

  // Other tabs added the fewest recipes that would have made the saved list what it is now.
  var count = 0
  while count < saved_now.recipes.size and @found.topped_with(saved_now, count) != saved_now {
    count += 1
  }

  @wanted.topped_with(saved_now, count)
}

// Each recipe has a line, so that damage to one doesn't cost the others.
pub fn Keepsakes.write(self) -> Text { @recipes.map(recipe => link.write(recipe)).join("\n") }

// This leaves out any line that isn't a whole recipe.
pub fn read(saved: Str) -> Keepsakes {
  var keepsakes = Keepsakes()
  for line in reverse saved.lines() {
    if link.parse(line) is some(recipe) { keepsakes.add(recipe) }
  }

  keepsakes
}
