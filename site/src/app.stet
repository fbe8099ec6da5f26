import widgets/toasts
import widgets/tooltips
import ./sound/speaker { Speaker, WebAudio }
import ./state/instrument
import ./state/keys
import ./views/chooser { Chooser }
import ./views/harp { Harp }
import ./views/pedal_panel { PedalPanel }
import ./views/sketch_panel { SketchPanel }
import ./views/toolbar { Toolbar }
import ./views/wheel { Wheel }

with Speaker = WebAudio {}

// Every note goes through the instrument, which gives it its pedal's pitch or muffles it.
claim never uses Speaker.pluck except [instrument.pluck]
claim never uses Speaker.retune except [instrument.set_pedals]

view Page() {
  <main class="dark" on.keydown={keys.press(event)}>
    <div class="stage">
      <div class="instrument">
        <hgroup>
          <h1>"Seven Pedal Harp"</h1>
          <p>"Drag across the strings. Then ask for a chord, and sweep them again."</p>
        </hgroup>
        <Harp/>
        <div class="corner"><Wheel/></div>
      </div>
      <Toolbar/>
    </div>
    <div class="desk">
      <Chooser/>
      <PedalPanel/>
      <SketchPanel/>
    </div>
    <toasts.ToastList/>
    <tooltips.Tooltips/>
  </main>
}
