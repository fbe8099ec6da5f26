import ./sound/speaker { Speaker, WebAudio }
import ./views/harp { Harp }

with Speaker = WebAudio {}

view Page() {
  <main class="dark">
    <div class="stage">
      <div class="instrument">
        <hgroup>
          <h1>"Seven Pedal Harp"</h1>
          <p>"Drag across the strings. Then ask for a chord, and sweep them again."</p>
        </hgroup>
        <Harp/>
      </div>
    </div>
    <div class="desk">
      <button on.click={Speaker.pluck(21, 60, 0.8, 0.0)}>"Pluck middle C"</button>
    </div>
  </main>
}
