// The controls under the caption.
import icons { Icon }
import ./audio/speaker
import ./bowl { Recipe }
import ./buttons { Button }
import ./keys
import ./notices { Notices }
import ./performance
import ./pour_button { PourButton }
import ./sharing

fn play_or_pause() {
  if performance.stage == :playing { return performance.pause() }
  performance.play()
  speaker.wake()
}

pub view Controls() {
  live is_playing = performance.stage == :playing

  <div class="controls">
    <Button class.inviting={not @is_playing} on.press={play_or_pause()}>
      if @is_playing {
        <Icon name={icons.pause}/>"Pause"
      } else {
        <Icon name={icons.play}/>"Listen"
      }
    </Button>
    <PourButton is_inviting={@is_playing}/>
    <div class="tuning">
      <TuneButton label="A gram less" grams={-1} shortcut="ArrowDown" key_cap="↓"/>
      <TuneButton label="A gram more" grams={1} shortcut="ArrowUp" key_cap="↑"/>
    </div>
    <label class="volume">
      <Icon name={if speaker.volume == 0 { icons.volume_x } else { icons.volume_2 }}/>
      <input
        type="range"
        aria-label="Volume"
        min="0"
        max="100"
        value={speaker.volume}
        on.input={speaker.set_volume(value)}
        on.keydown={keys.down_on_slider(event)}
      />
    </label>
    if performance.round.your_recipe() is some(recipe) { <ShareButton recipe={recipe}/> }
    <Notices/>
  </div>
}

// It's only dimmed, since a disabled button would lose the focus, and the clicks on a stuck page.
view TuneButton(label: Str, grams: Int, shortcut: Str, key_cap: Str) {
  <Button
    class="tune"
    aria-keyshortcuts={shortcut}
    aria-disabled={performance.round.turn?.can_tune(grams) != true}
    on.press={performance.tune(grams)}
  >
    {label}
    <kbd aria-hidden="true">{key_cap}</kbd>
  </Button>
}

view ShareButton(recipe: Recipe) {
  <Button class="share" on.press={sharing.copy_link(recipe)}>
    <Icon name={icons.link}/>
    if sharing.outcome == :copied { "Link copied" } else { "Copy a link to your recipe" }
  </Button>
}
