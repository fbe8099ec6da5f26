import ./sound/speaker { Speaker, WebAudio }

with Speaker = WebAudio {}

view Page() {
  <main class="flow narrow">
    <h1>"Seven Pedal Harp"</h1>
    <button on.click={Speaker.pluck(21, 60, 0.8, 0.0)}>"Pluck middle C"</button>
  </main>
}
