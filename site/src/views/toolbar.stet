// The buttons under the harp.
import icons { Icon }
import ../state/hands

pub view Toolbar() {
  <div class="toolbar">
    <div class="segmented" role="group" aria-label="Touch the strings with">
      <button aria-pressed={not hands.uses_palm} on.click={hands.set_uses_palm(false)}>
        <Icon name={icons.pointer}/>"Finger"
      </button>
      <button
        aria-pressed={hands.uses_palm}
        data-tip="Damps the strings that it touches. Or drag with Shift or the right button."
        on.click={hands.set_uses_palm(true)}
      >
        <Icon name={icons.hand}/>"Palm"
      </button>
    </div>
  </div>
}
