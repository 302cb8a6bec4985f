// Keeps the listener's recipes in the browser, whose tabs share them.
import storage
import ./bowl { Recipe }
import ./keepsakes
import ./performance

// The text is saved as it is, since one wrong letter would spoil all of it as JSON.
live saved = storage.slot("recipes", "", from_text: as_saved, to_text: as_is, shows_notice: false)

pub live recipes = keepsakes.read(@saved.value).recipes
pub live has_failed = @saved.has_failed

fn as_saved(text: Str) -> Text? { text }

fn as_is(text: Text) -> Text { text }

// A task may miss a change, but no one event or stride of the backlog can fill two bowls.
task save_new_bowl {
  restart on performance.round.filled_here()?.generation

  cook = performance.round.filled_here() else return
  add(cook.recipe)

  // A browser has no lock, so another tab that saved at the same moment may have written over it.
  await sleep(250ms)
  if not @recipes.has(cook.recipe) { add(cook.recipe) }
}

fn add(recipe: Recipe) {
  @saved.change(text => {
    var kept = keepsakes.read(text)
    kept.add(recipe)
    text = kept.write()
  })
}
