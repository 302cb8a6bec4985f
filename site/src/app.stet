import ./controls { Controls }
import ./rose/rose { RoseWindow }

view Page() {
  <main
    class="dark"
    on.keydown={if event.key == " " { controls.hold_key(event, :space_bar) }}
    on.keyup={
      if event.key == " " { controls.let_go(:space_bar) }
      if event.key == "Enter" { controls.let_go(:enter_key) }
    }
  >
    <header>
      <h1>"Seven Handfuls " <em>"of"</em> " Flour"</h1>
      <p>"A bread recipe, passed down by hand and sung as a round."</p>
    </header>
    <RoseWindow/>
    <Controls/>
  </main>
}
