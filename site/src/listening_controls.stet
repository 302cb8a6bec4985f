// The switch for the original, and the line that says who's singled out.
import ./buttons { Button }
import ./performance
import ./story

pub view ListeningControls() {
  // It takes the focus when "Hear everyone" goes, so that the keyboard keeps its place.
  <section aria-label="How you listen" tabindex="-1">
    <Button
      class="original"
      role="switch"
      aria-checked={performance.listening.sings_original}
      on.press={performance.switch_original()}
    >
      <span class="track" aria-hidden="true"></span>
      "Sing the original"
    </Button>
    if performance.singled_out is not none {
      <Button class="everyone" aria-keyshortcuts="Escape" on.press={performance.hear_everyone()}>
        "Hear everyone"
      </Button>
    }
    <p class="singled-out" aria-live="polite" aria-atomic="true">
      if performance.singled_out is some(cook) {
        <strong>{cook.name()}</strong>
        ", singled out. Cents from the gold studs: "
        <span class="drift">{story.drift(cook.recipe, performance.round.studs())}</span>
      } else {
        "Nobody is singled out. To hear one cook above the others, choose her ring or her row."
      }
    </p>
  </section>
}
