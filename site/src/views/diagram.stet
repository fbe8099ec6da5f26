// A pedal diagram, as it's printed in harp music. A mark above the line is flat, one on it is
// natural, and one below it is sharp. The tall stroke divides the left foot from the right.
import ../rules/pedals { Setting, pedal_order }

pub view Diagram(setting: Setting) {
  <svg
    class="diagram"
    viewBox="0 -16 90 32"
    role="img"
    aria-label="Pedal diagram: {setting.label()}"
  >
    <path d="M2 0 H88 M40 -15 V15" stroke="currentColor" opacity="0.6"/>
    for place, letter in pedal_order key place {
      x = 10 * place + (if letter.foot == :left { 8 } else { 18 })
      <rect
        x={x}
        y={8 * setting.notch(letter).shift - 6}
        width="4"
        height="12"
        rx="1"
        fill="currentColor"
      />
    }
  </svg>
}
