// Every setting that the search found for a chord, for someone who'd like another.
import widgets/dialog
import ./diagram { Diagram }
import ../rules/pedaling { Change }
import ../rules/pedals { Setting }
import ../rules/tuning { Tuning }
import ../state/player

pub view Options(change: Change, on.close) {
  <dialog.Dialog class="options" aria-labelledby="options-title" on.close={on.close()}>
    <h2 id="options-title">"Settings for {change.to.label()}"</h2>
    <p class="muted">
      if change.to.to_muffle().is_empty() {
        "In each of these, every string belongs. "
      } else {
        "None fits, and these muffle the fewest strings. "
      }
      "Moves are counted from {change.from.label()}."
    </p>
    <ul>
      for i, option in change.to.options(change.from) key i {
        <li>
          <button
            class="plain"
            aria-pressed={option == change.to}
            on.click={
              player.perform(:change(Change { from: change.from, to: option }))
              on.close()
            }
          >
            <Summary option={option} from={change.from}/>
          </button>
        </li>
      }
    </ul>
    <footer><button on.click={on.close()}>"Close"</button></footer>
  </dialog.Dialog>
}

view Summary(option: Tuning, from: Setting) {
  missing = option.left_out().map(tone => tone.label)

  <Diagram setting={option.setting}/>
  <span class="notes">{option.setting.label()}</span>
  <small class="muted">
    {from.moves_to(option.setting).with_noun("move", "moves")}
    if not missing.is_empty() { ", lacks {missing.join(" ")}" }
  </small>
}
