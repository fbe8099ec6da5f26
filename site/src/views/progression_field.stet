// A field for adding a whole line of chords to the sketch.
import ./field_focus { take_keyboard }
import ../rules/progression
import ../state/sketchbook

// `on.add` is told how many cards a line added.
pub view ProgressionField(on.add: Int) {
  var typed = ""
  var unknown_name: Text? = none

  fn add() {
    added = progression.read(@typed) catch unknown {
      @unknown_name = unknown.name
      return
    }

    if added.is_empty() { return }
    sketchbook.add_planned(added)
    @typed = ""
    on.add(added.size)
  }

  <form on.submit={add()}>
    <input
      id="progression"
      aria-label="Progression"
      aria-invalid={@unknown_name is not none}
      placeholder="Type a progression: Dm7 G7 | Cmaj7"
      spellcheck="false"
      autocomplete="off"
      autocapitalize="off"
      enterkeyhint="done"
      value={edit @typed}
      on.click={take_keyboard("progression")}
      on.input={@unknown_name = none}
    />
    if @unknown_name is some(name) {
      <p role="alert">"“{name}” isn't a chord that this page knows, so nothing was added."</p>
    }
  </form>
}
