// The twelve pitches in a ring, with a bead for each letter at the pitch that its strings sound.
// Two beads side by side are a doubled note.
import math { tau }
import ../rules/pedals { Letter, Note }
import ../rules/shape { Point }
import ../state/instrument

const radius = 104.0

pub view Wheel() {
  live notes = Letter.all.map(letter => instrument.setting.note(letter))
  live sounding = @notes.filter(note => not instrument.is_muffled(note.letter))
  live pitches =
    List.filled_by(12, i => i).filter(i => @sounding.any(note => note.pitch_class() == i))
  live doubled = @sounding.size - @pitches.size

  <svg
    class="wheel"
    viewBox="-140 -140 280 280"
    role="img"
    aria-label="Different notes: {@pitches.size}. Doubled: {@doubled}."
  >
    <circle class="ring" r={radius}/>
    for semitones in 0..12 {
      at = on_ring(F64(semitones))
      <circle class="stop" cx={at.x} cy={at.y} r="3.5"/>
    }
    <polygon
      points={@pitches.map(pitch => on_ring(F64(pitch))).map(at => "{at.x},{at.y}").join(" ")}
    />
    <text class="count" y="-8">{@pitches.size.with_noun("note", "notes")}</text>
    <text class="doubled" y="19">
      if @doubled == 0 { "none doubled" } else { "{@doubled} doubled" }
    </text>
    for note in @notes key note.letter { <Bead note={note} degrees={angle_of(note, @notes)}/> }
  </svg>
}

view Bead(note: Note, degrees: Int) {
  <g
    class="bead tinted"
    class.muffled={instrument.is_muffled(note.letter)}
    style.--pitch-class={note.pitch_class()}
    style.--angle="{degrees}deg"
    style.--radius="{radius}px"
  >
    <circle class="halo" r={16.0 + 17.0 * instrument.loudest(note.letter)}/>
    <circle class="face" r="16"/>
    <text>{note.label()}</text>
  </g>
}

// The angle doesn't wrap around at C, so that a bead slides there by the short way.
fn angle_of(note: Note, notes: [Note]) -> Int {
  below = notes[(Int(note.letter) + 6) % 7]
  above = notes[(Int(note.letter) + 1) % 7]
  aside = if below.pitch_class() == note.pitch_class() {
    9
  } else if above.pitch_class() == note.pitch_class() {
    -9
  } else {
    0
  }

  30 * (note.letter.semitones + note.notch.shift) + aside
}

fn on_ring(semitones: F64) -> Point {
  angle = tau * semitones / 12.0
  Point { x: (radius * angle.sin()).round(), y: (-radius * angle.cos()).round() }
}
