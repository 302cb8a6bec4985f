// Passes a recipe on to a friend.
import browser
import ./bowl { Recipe }
import ./link
import ./performance

pub type Outcome = copied | refused(address: Text)

pub var outcome: Outcome? = none

pub action copy_link(recipe: Recipe) {
  restart if running

  address = "{window.location.origin}{window.location.pathname}?recipe={link.write(recipe)}"
  is_copied = await Clipboard.write(address)
  @outcome = if is_copied { :copied } else { :refused(address) }

  // Someone who has to copy it by hand needs longer.
  await sleep(if is_copied { 3s } else { 1m })
  @outcome = none
}

task forget_old_link {
  restart on performance.round.your_recipe()

  @outcome = none
}
