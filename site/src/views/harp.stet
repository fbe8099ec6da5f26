// The harp, with its strings and the hands that play them.
import ./frame { Frame }
import ../rules/pedals { Note }
import ../rules/shape { Point }
import ../rules/strings { StringNumber }
import ../rules/touch
import ../state/hands
import ../state/instrument

pub view Harp() {
  <div class="harp">
    <Frame/>
    <svg
      id="strings"
      class.damping={hands.uses_palm}
      viewBox="0 0 {shape.size} {shape.size}"
      role="img"
      aria-label="The harp's 47 strings"
      on.pointerdown={hands.press(event)}
      on.pointermove={hands.move(event)}
      on.pointerup={hands.lift(event)}
      on.pointercancel={hands.lift(event)}
      on.contextmenu={event.prevent_default()}
    >
      for string in strings.all {
        <HarpString
          string={string}
          note={instrument.setting.note(strings.letter_of(string))}
          level={instrument.levels[string]}
        />
      }
      for i, palm in hands.palms key i { <Palm at={palm}/> }
    </svg>
  </div>
}

view HarpString(string: StringNumber, note: Note, level: F64) {
  x = shape.string_x(string)
  top = shape.neck_y(x)
  bottom = shape.soundboard_y(x)

  <g
    class="string tinted letter-{note.letter.name}"
    class.ringing={level > 0.0}
    class.muffled={instrument.is_muffled(note.letter)}
    style.--pitch-class={note.pitch_class()}
    transform="translate({x} 0)"
  >
    <g stroke-width={2.6 - 0.03 * F64(string)}>
      <line class="gut" y1={top - 50.0} y2={bottom} opacity={1.0 - level}/>
      if level > 0.0 { <Vibration top={top} bottom={bottom} level={level}/> }
    </g>
    <circle class="pin" cy={top - 50.0} r="2.4"/>
    // As on a real harp, one disc grips the string for a natural, and both do for a sharp.
    <Disc y={top - 28.0} is_gripping={note.notch != :flat}/>
    <Disc y={top - 13.0} is_gripping={note.notch == :sharp}/>
    if instrument.marked.has(note.letter) {
      <path class="mark" d="M-4.5 {bottom - 26.0} l9 9 m0 -9 l-9 9"/>
    }
    <text x="2" y={bottom + 16.0}>{note.label()}</text>
  </g>
}

// A ringing string glows in the color of its pitch, so two that double a note look alike.
view Vibration(top: F64, bottom: F64, level: F64) {
  middle = (top + bottom) / 2.0
  swing = level.sqrt() * (9.0 + (bottom - top) / 70.0)

  <g opacity={min(1.0, 1.4 * level.sqrt())}>
    <path class="blur" d="M0 {top} Q{swing} {middle} 0 {bottom} Q{-swing} {middle} 0 {top}"/>
    <path class="swing" d="M0 {top} Q{swing} {middle} 0 {bottom}"/>
  </g>
}

view Disc(y: F64, is_gripping: Bool) {
  <g transform="translate(0 {y})">
    <g class="disc" class.gripping={is_gripping}>
      <circle r="4.6"/>
      <path d="M-3 0 H3"/>
    </g>
  </g>
}

view Palm(at: Point) {
  half = touch.palm_half_width

  <g class="palm" transform="translate({at.x} {at.y})">
    <rect x={-half} y="-40" width={2.0 * half} height="90" rx="32"/>
    <path d="M-35 -10 L-38 -76 M-12 -20 L-13 -92 M12 -20 L13 -86 M35 -10 L39 -62 M-30 26 L-66 -12"/>
  </g>
}
