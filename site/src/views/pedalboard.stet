// The seven pedals, as the player sees them.
import ../rules/pedals { Foot, Letter, Notch, Note, pedal_order }
import ../state/instrument
import ../state/keys
import ../state/player

pub view Pedalboard() {
  <div class="pedalboard">
    for foot in Foot.all {
      <div class="side {foot.name}" role="group" aria-label={foot.label}>
        <span class="foot-name" aria-hidden="true">{foot.label}</span>
        for letter in pedal_order {
          if letter.foot == foot { <Pedal letter={letter}/> }
        }
      </div>
    }
  </div>
}

view Pedal(letter: Letter) {
  live note = instrument.setting.note(letter)

  <div class="pedal tinted" style.--pitch-class={@note.pitch_class()}>
    <div class="slot" style.--notch={Int(@note.notch)}>
      <div class="keys" aria-hidden="true">
        for notch in Notch.all {
          <kbd>{keys.key_for(Note { letter, notch })}</kbd>
        }
      </div>
      <span class="tread" aria-hidden="true">{@note.signed_label()}</span>
      // An unseen slider lies over the slot, so that a click, a drag and the arrow keys all work.
      <input
        type="range"
        min="0"
        max="2"
        aria-label="{letter.label} pedal"
        aria-valuetext="{letter.label} {@note.notch.name}"
        value={Int(@note.notch)}
        on.input={player.move_pedal(Note { letter, notch: Notch.all[value] })}
      />
    </div>
  </div>
}
