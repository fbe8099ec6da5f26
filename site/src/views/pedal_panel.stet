// The pedals, with what they're tuned to above them and what can be done with that below.
import icons { Icon }
import ./pedalboard { Pedalboard }
import ./verdict { Verdict }
import ../state/player

pub view PedalPanel() {
  <section class="panel" aria-label="Pedals">
    <Verdict/>
    <Pedalboard/>
    <div class="row">
      <button
        class="small ghost"
        disabled={player.change is none}
        on.click={if player.change is some(change) { player.show(change) }}
      >
        <Icon name={icons.footprints}/>"Replay footwork"
      </button>
    </div>
  </section>
}
