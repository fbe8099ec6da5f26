import widgets/tooltips
import ./sound/speaker { Speaker, WebAudio }
import ./views/harp { Harp }
import ./views/toolbar { Toolbar }

with Speaker = WebAudio {}

view Page() {
  <main class="dark">
    <div class="stage">
      <div class="instrument">
        <hgroup>
          <h1>"Seven Pedal Harp"</h1>
          <p>"Drag across the strings. Then ask for a chord, and sweep them again."</p>
        </hgroup>
        <Harp/>
      </div>
      <Toolbar/>
    </div>
    <div class="desk"></div>
    <tooltips.Tooltips/>
  </main>
}
