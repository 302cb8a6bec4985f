import ./audio/speaker
import ./performance
import ./rose/rose { RoseWindow }

fn listen() {
  speaker.wake()
  performance.play()
}

view Page() {
  <main class="dark">
    <header>
      <h1>"Seven Handfuls " <em>"of"</em> " Flour"</h1>
      <p>"A bread recipe, passed down by hand and sung as a round."</p>
    </header>
    <RoseWindow/>
    <div class="controls">
      if performance.stage == :playing {
        <button on.click={performance.pause()}>"Pause"</button>
      } else {
        <button on.click={listen()}>"Listen"</button>
      }
      <input
        type="range"
        aria-label="Volume"
        min="0"
        max="100"
        value={speaker.volume}
        on.input={speaker.set_volume(value)}
      />
      if speaker.is_unavailable {
        <p role="alert">
          "This browser can't make the sound here, so the window is playing in silence."
        </p>
      }
    </div>
  </main>
}
