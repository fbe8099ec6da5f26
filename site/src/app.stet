import widgets/tooltips
import ./sound/speaker { Speaker, WebAudio }
import ./state/keys
import ./views/harp { Harp }
import ./views/pedalboard { Pedalboard }
import ./views/toolbar { Toolbar }

with Speaker = WebAudio {}

view Page() {
  <main class="dark" on.keydown={keys.press(event)}>
    <div class="stage">
      <div class="instrument">
        <hgroup>
          <h1>"Seven Pedal Harp"</h1>
          <p>"Drag across the strings. Then ask for a chord, and sweep them again."</p>
        </hgroup>
        <Harp/>
      </div>
      <Toolbar/>
    </div>
    <div class="desk">
      <section class="panel" aria-label="Pedals">
        <Pedalboard/>
      </section>
    </div>
    <tooltips.Tooltips/>
  </main>
}
