// A recipe as it's written in a link, such as 204-112-182-204-182-134-182.
import ./bowl { Recipe, handful_count }

pub fn write(recipe: Recipe) -> Text { recipe.handfuls.map(grams => "{grams}").join("-") }

// A link that's been cut short or altered gives none, rather than some other recipe.
pub fn parse(text: Str) -> Recipe? {
  var weights = List<Int>()
  for part in text.split('-') { weights.push(try part.to_int()) }
  if weights.size != handful_count { return none }

  recipe = bowl.recipe_of(weights[..handful_count - 1])
  if recipe.handfuls == weights { recipe } else { none }
}
