// Keeps the listener's recipes in the browser, whose tabs share them.
import storage
import ./bowl { Recipe }
import ./keepsakes { Unsaved }
import ./performance

// The text is saved as it is, since one wrong letter would spoil all of it as JSON. This only reads
// it, since a slot whose own save has failed takes nothing more from other tabs.
live slot = storage.slot("recipes", "", from_text: as_saved, to_text: as_is, shows_notice: false)
live saved = keepsakes.read(@slot.value)

var unsaved: Unsaved? = none
live listed = @unsaved?.merged_with(@saved) else @saved

pub live recipes = @listed.recipes
pub live unsaved_recipes = @recipes.filter(recipe => not @saved.recipes.has(recipe))

fn as_saved(text: Str) -> Text? { text }

fn as_is(text: Text) -> Text { text }

// A task may miss a change, but no one event or stride of the backlog can fill two bowls.
task save_new_bowl {
  restart on performance.round.filled_here()?.generation

  cook = performance.round.filled_here() else return
  unsaved_before = @unsaved
  add(cook.recipe)

  // A browser has no lock, so another tab that saved at the same moment may have written over it.
  await sleep(250ms)
  if @recipes.has(cook.recipe) { return }
  @unsaved = unsaved_before
  add(cook.recipe)
}

fn add(recipe: Recipe) {
  @slot.read_again()
  var kept = @listed
  kept.add(recipe)

  // If there's only room for some of the unsaved bowls, the oldest wait.
  var fitting = copy kept
  var waiting = @unsaved_recipes.filter(late => late != recipe)
  while not Storage.set(:local, "recipes", fitting.write()) {
    fitting.remove(waiting.pop() else break)
  }

  @slot.read_again()
  @unsaved = if @saved == kept { none } else { Unsaved { listed: kept, saved: @saved } }
}
