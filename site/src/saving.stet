// Keeps the listener's recipes in the browser, whose tabs share them.
import storage
import ./bowl { Recipe }
import ./keepsakes { FailedSave, Keepsakes }
import ./performance

const storage_key = "recipes"

// The text is saved as it is, since one wrong letter would spoil all of it as JSON. This only reads
// it, since a slot whose own save has failed takes nothing more from other tabs.
live slot = storage.slot(storage_key, "", from_text: as_text, to_text: as_is, shows_notice: false)
live saved = keepsakes.read(@slot.value)

// This tab's last save, unless all of it went in.
var failed_save: FailedSave? = none

// What's saved, and this tab's late bowls, which have yet to be.
pub live listed = list_after(@failed_save)

pub fn is_late(recipe: Recipe) -> Bool { not @saved.recipes.has(recipe) }

fn list_after(failure: FailedSave?) -> Keepsakes { failure?.merged_with(@saved) else @saved }

fn as_text(text: Str) -> Text? { text }

fn as_is(text: Text) -> Text { text }

// A task may miss a change, but no one event or stride of the backlog can fill two bowls.
task save_new_bowl {
  restart on performance.round.filled_here()?.generation

  cook = performance.round.filled_here() else return
  earlier_failure = @failed_save
  @failed_save = save(cook.recipe, earlier_failure)

  // A browser has no lock, so another tab that saved at the same moment may have written over it.
  // That would lose the late bowls that went with it too, so the second try has the same ones.
  await sleep(250ms)
  if not @listed.recipes.has(cook.recipe) { @failed_save = save(cook.recipe, earlier_failure) }
}

// Saves a new bowl, along with those that an earlier failure left late.
fn save(recipe: Recipe, earlier_failure: FailedSave?) -> FailedSave? {
  @slot.read_again()
  var wanted = list_after(earlier_failure)
  wanted.add(recipe)
  write_what_fits(wanted)
  @slot.read_again()
  if @saved == wanted { none } else { FailedSave { wanted, found: @saved } }
}

fn write_what_fits(take list: Keepsakes) {
  while not Storage.set(:local, storage_key, list.write()) {
    if not list.leave_out_late_bowl(@saved) { return }
  }
}
