import ./performance
import ./rose/rose { RoseWindow }

view Page() {
  <main class="dark">
    <header>
      <h1>"Seven Handfuls " <em>"of"</em> " Flour"</h1>
      <p>"A bread recipe, passed down by hand and sung as a round."</p>
    </header>
    <RoseWindow/>
    <div class="controls">
      if performance.stage == :playing {
        <button on.click={performance.pause()}>"Pause"</button>
      } else {
        <button on.click={performance.play()}>"Listen"</button>
      }
    </div>
  </main>
}
