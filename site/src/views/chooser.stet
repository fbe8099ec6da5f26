// The ways to ask for a chord: by its root and kind, or by typing its name.
import widgets/combobox
import widgets/tabs
import ./field_focus { take_keyboard }
import ../rules/chord_names
import ../rules/chords { Chord, Kind }
import ../rules/fitting
import ../rules/pedals { Note }
import ../state/player

pub view Chooser() {
  // More chords fit on E♭ than on C, so it makes a better first try.
  var root = Note { letter: :e, notch: :flat }

  <section class="panel" id="chooser" tabindex="-1" aria-label="Ask for a chord">
    <header>
      <h2>"Ask for a chord"</h2>
      <small class="muted"><span class="cross">"✕"</span>" needs muffling"</small>
      <NameField
        on.pick={
          @root = chords.roots[value.root.pitch_class()]
          player.ask_for(value)

          // The field would swallow the pedals' keys if it kept the focus.
          Window.focus("chooser")
        }
      />
    </header>
    <tabs.Tabs
      id="roots"
      class="roots"
      aria-label="Root"
      items={chords.roots}
      selected={@root}
      on.select={@root = value}
    >
      view label(note) { {note.label()} }
    </tabs.Tabs>
    <tabs.Panel id="roots" class="kinds">
      for kind in Kind.all { <ChordButton chord={Chord { root: @root, kind }}/> }
    </tabs.Panel>
  </section>
}

view ChordButton(chord: Chord) {
  <button
    class="chord"
    class.scale={chord.kind.is_scale()}
    class.fits={fitting.can_fit(chord.pitch_classes())}
    aria-pressed={player.target.chord == chord}
    on.click={player.ask_for(chord)}
  >
    {chord.label()}
  </button>
}

view NameField(on.pick: Chord) {
  var typed = ""

  <combobox.Combobox
    id="chord-name"
    class="name-field"
    aria-label="Chord name"
    placeholder="Or type one: F#m7b5"
    spellcheck="false"
    mode={:auto_highlight}
    text={@typed}
    options={chord_names.matching(@typed)}
    no_options="Try a name such as Eb9, F#m7 or Bdim7."
    on.click={take_keyboard("chord-name")}
    on.input={@typed = value}
    on.pick={
      @typed = ""
      on.pick(value)
    }
  >
    view row(chord) {
      {chord.label()} <small class="muted end">{chord.spelling()}</small>
    }
  </combobox.Combobox>
}
