// The list of the bowls that you've filled.
import ./link
import ./rose/rings
import ./saving

pub view YourRecipes() {
  if saving.recipes.is_empty() { return }

  <section aria-labelledby="your-recipes">
    <h2 id="your-recipes">"Your recipes"</h2>
    <ol>
      for recipe in saving.recipes key link.write(recipe) {
        <li>
          for index, grams in recipe.handfuls key index {
            <span class="handful" style.--hue={rings.hues[index]}>"{grams} "</span>
          }
        </li>
      }
    </ol>
    if saving.has_failed {
      <p role="status">"This browser wouldn’t save your last bowl. Copy its link to keep it."</p>
    }
  </section>
}
