// The list of the bowls that you've filled.
import browser
import ./bowl { Recipe }
import ./buttons { Button }
import ./link
import ./performance
import ./rose/rings
import ./saving

// This loads the page again, which the router wouldn't do for an ordinary link.
fn choose(recipe: Recipe) { window.location.assign("?recipe={link.write(recipe)}") }

pub view YourRecipes() {
  live recipes = saving.listed.recipes
  live late = @recipes.filter(saving.is_late)

  if @recipes.is_empty() { return }

  <section aria-labelledby="your-recipes">
    <h2 id="your-recipes">"Your recipes"</h2>
    <ol>
      for recipe in @recipes key link.write(recipe) {
        <li>
          <Button class="recipe" title="Start again with this recipe" on.press={choose(recipe)}>
            for index, grams in recipe.handfuls key index {
              <span class="handful" style.--hue={rings.hues[index]}>"{grams} "</span>
            }
          </Button>
        </li>
      }
    </ol>
    if @late.any(recipe => recipe == performance.round.your_recipe()) {
      <p role="status">"This browser wouldn’t save your last bowl. Copy its link to keep it."</p>
    } else if not @late.is_empty() {
      <p role="status">
        "This browser wouldn’t save an earlier bowl. It will try again with your next."
      </p>
    }
  </section>
}
