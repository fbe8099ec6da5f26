// How the harp works, and how to play this one.
import widgets/dialog
import widgets/shortcuts
import ../state/keys

pub view Help(on.close) {
  <dialog.Dialog aria-labelledby="help-title" on.close={on.close()}>
    <div class="stack">
      <h2 id="help-title">"How to play"</h2>
      <p>
        "A concert harp has seven strings to the octave, and a pedal for each letter. Set B♯, and "
        "the B strings double the C strings. Double enough notes, and a whole glissando is one chord."
      </p>
      <p>
        <strong>"Hands. "</strong>
        "Drag across the strings, and go faster to play louder. To damp them with a palm, drag "
        "with Shift or the right button, or choose Palm."
      </p>
      <p>
        <strong>"Feet. "</strong>
        "The keyboard is laid out like the pedals. "
        <kbd>"Q"</kbd>" to "<kbd>"U"</kbd>" make them flat, "
        <kbd>"A"</kbd>" to "<kbd>"J"</kbd>" natural, and "
        <kbd>"Z"</kbd>" to "<kbd>"M"</kbd>" sharp. "
        <kbd>"1"</kbd>
        " to "
        <kbd>"9"</kbd>
        " bring back the tunings in your sketch, even as you sweep."
      </p>
      <p>
        <strong>"Chords. "</strong>
        "The page tries all 2,187 settings, and of those that fit, it takes the one that moves the "
        "fewest pedals. If none fits, a ✕ marks each string to muffle."
      </p>
      <p>
        <strong>"Progressions. "</strong>
        "Plan chooses the pedals of the whole sketch, for the fullest chords in the fewest moves. It "
        "works around cards that are pinned or set by hand. Chart writes out the harpist's part. "
        "The arrows transpose the sketch by a semitone and plan it again, if no card is pinned or "
        "set by hand."
      </p>
      <shortcuts.Sheet commands={keys.hand_commands}/>
    </div>
    <footer><button on.click={on.close()}>"Close"</button></footer>
  </dialog.Dialog>
}
