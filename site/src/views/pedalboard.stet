// The seven pedals, as the player sees them.
import ../rules/footwork
import ../rules/pedals { Foot, Letter, Notch, Note, pedal_order }
import ../state/instrument
import ../state/keys
import ../state/player

pub view Pedalboard(...div) {
  <div class="pedalboard" ...>
    for foot in Foot.all {
      <div class="side {foot.name}" role="group" aria-label={foot.label}>
        <span class="foot-name" aria-hidden="true">{foot.label}</span>
        for letter in pedal_order {
          if letter.foot == foot { <Pedal letter={letter}/> }
        }
      </div>
    }
  </div>
}

view Pedal(letter: Letter) {
  live note = instrument.setting.note(letter)

  <div
    class="pedal tinted"
    class.marked={instrument.marked.has(letter)}
    style.--pitch-class={@note.pitch_class()}
  >
    <div class="slot" style.--notch={Int(@note.notch)}>
      <div class="keys" aria-hidden="true">
        for notch in Notch.all {
          <kbd>{keys.key_for(Note { letter, notch })}</kbd>
        }
      </div>
      <span class="tread" aria-hidden="true">{@note.signed_label()}</span>
      <Shoe is_down={player.step?.works(letter) else false}/>
      // An unseen slider lies over the slot, so that a click, a drag and the arrow keys all work.
      <input
        type="range"
        min="0"
        max="2"
        aria-label="{letter.label} pedal"
        aria-valuetext="{letter.label} {@note.notch.name}"
        value={Int(@note.notch)}
        on.input={player.move_pedal(Note { letter, notch: Notch.all[value] })}
      />
    </div>
    <Instruction letter={letter}/>
  </div>
}

// Under each pedal is its part in the footwork. Two that have the same number move together.
view Instruction(letter: Letter) {
  <p class="instruction">
    if player.change is some(change) {
      steps = footwork.steps(change.from, change.to.setting)
      if steps.find_where(step => step.works(letter)) is some(index) {
        <b>"{index + 1}"</b>
        <span class="move">
          " {change.from.notch(letter).sign}→{change.to.setting.notch(letter).sign}"
        </span>
      } else if instrument.marked.has(letter) {
        <span class="muffle">"muffle"</span>
      } else {
        "stays"
      }
    }
  </p>
}

view Shoe(is_down: Bool) {
  <svg class="shoe" class.down={is_down} viewBox="0 0 30 72" aria-hidden="true">
    <path d="M13 1 C22 1 29 15 29 27 C29 37 24 42 24 49 H8 C8 41 1 36 1 24 C1 12 5 1 13 1 Z"/>
    <path d="M8 53 H24 V62 C24 74 8 74 8 62 Z"/>
  </svg>
}
