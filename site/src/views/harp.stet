// The harp, with its strings.
import ./frame { Frame }
import ../rules/pedals { Note, Setting }
import ../rules/shape
import ../rules/strings { StringNumber, string_count }

pub view Harp() {
  <div class="harp">
    <Frame/>
    <svg
      id="strings"
      viewBox="0 0 {shape.size} {shape.size}"
      role="img"
      aria-label="The harp's 47 strings"
    >
      for string in 0..string_count {
        <HarpString string={string} note={Setting {}.note(strings.letter_of(string))}/>
      }
    </svg>
  </div>
}

view HarpString(string: StringNumber, note: Note) {
  x = shape.string_x(string)
  top = shape.neck_y(x)
  bottom = shape.soundboard_y(x)

  <g class="string letter-{note.letter.name}" transform="translate({x} 0)">
    <line class="gut" y1={top - 50.0} y2={bottom} stroke-width={2.6 - 0.033 * F64(string)}/>
    <circle class="pin" cy={top - 50.0} r="2.4"/>
    // As on a real harp, one disc grips the string for a natural, and both do for a sharp.
    <Disc y={top - 28.0} is_gripping={note.notch != :flat}/>
    <Disc y={top - 13.0} is_gripping={note.notch == :sharp}/>
    <text x="2" y={bottom + 16.0}>{note.label()}</text>
  </g>
}

view Disc(y: F64, is_gripping: Bool) {
  <g transform="translate(0 {y})">
    <g class="disc" class.gripping={is_gripping}>
      <circle r="4.6"/>
      <path d="M-3 0 H3"/>
    </g>
  </g>
}
