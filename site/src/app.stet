import ./bare_clicks
import ./controls { Controls }
import ./keys
import ./listening_controls { ListeningControls }
import ./performance
import ./story
import ./recipe_book { RecipeBook }
import ./rose/rose { RoseWindow }
import ./your_recipes { YourRecipes }

view Page() {
  <main
    class="dark"
    on.keydown={keys.down_on_page(event)}
    on.keyup={keys.up_on_page(event)}
    on.pointerup={bare_clicks.pointer_left(event)}
  >
    <header>
      <h1>"Seven Handfuls " <em>"of"</em> " Flour"</h1>
      <p>"A bread recipe, passed down by hand and sung as a round."</p>
    </header>
    <RoseWindow/>
    <Caption/>
    <Controls/>
    <div class="books">
      <ListeningControls/>
      <RecipeBook/>
      <YourRecipes/>
    </div>
    <footer>
      "Each ring is a cook, and each pane is as wide as her handful. A full circle is an octave. "
      "The gold studs keep the notes that the family is trying to remember."
    </footer>
  </main>
}

view Caption() {
  live caption =
    story.caption(performance.round, sings_original: performance.listening.sings_original)

  // A screen reader gives the instructions, but doesn't talk over the rest of the music.
  <div class="caption" aria-live={if performance.round.turn is none { "off" } else { "polite" }}>
    <h2 key={@caption.title}>{@caption.title}</h2>
    <p key={@caption.text}>{@caption.text}</p>
  </div>
}
