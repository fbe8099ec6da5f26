// Says what the harp is tuned to, and how well that fits the chord.
import ./diagram { Diagram }
import ../rules/pedaling { Change }
import ../state/instrument
import ../state/player

pub view Verdict() {
  <header>
    <h2 id="tuning-name">{player.target.label()}</h2>
    <span class="spelling muted">{player.target.heard_as()?.spelling() else ""}</span>
    <div class="printed" tabindex="0" data-tip="This is how the setting is printed in harp music.">
      <Diagram setting={player.target.setting}/>
    </div>
  </header>
  <div class="verdict">
    <p id="verdict" role="status">
      if player.change is some(change) {
        <Findings change={change}/>
      } else {
        "Each pedal sets one letter in every octave: up for flat, and down for sharp. "
        "Click a notch, or press its key."
      }
    </p>
    if not instrument.marked.is_empty() {
      <label>
        <input
          type="checkbox"
          role="switch"
          checked={instrument.is_muffling}
          on.change={instrument.set_muffling(checked)}
        />
        "Muffle them"
      </label>
    }
  </div>
}

view Findings(change: Change) {
  moves = change.from.moves_to(change.to.setting)
  muffled = change.to.to_muffle().map(letter => Text(letter.label))
  missing = change.to.left_out().map(tone => tone.label)

  if not muffled.is_empty() {
    <strong class="misfit">
      "No setting fits, so muffle the {listed(muffled, "and")} strings. "
    </strong>
  } else if change.to.chord is some(chord) {
    <strong>"Every string belongs to {chord.label()}. "</strong>
  }
  if moves == 0 {
    "No pedal has to move."
  } else {
    "It takes {moves.with_noun("pedal move", "pedal moves")}."
  }
  if not missing.is_empty() { " No string sounds {listed(missing, "or")}." }
}

fn listed(names: [Text], conjunction: Str) -> Text {
  last = names.size - 1
  if last < 1 { names.join("") } else { "{names[..last].join(", ")} {conjunction} {names[last]}" }
}
