// The harp's woodwork, which never changes.
import ../rules/shape

pub view Frame() {
  <svg viewBox="0 0 {shape.size} {shape.size}" aria-hidden="true">
    <Finishes/>
    <ellipse cx="180" cy="782" rx="175" ry="11" fill="#000" opacity="0.35"/>
    <Soundbox/>
    <Neck/>
    <Column/>
    <Base/>
  </svg>
}

view Finishes() {
  <defs>
    <linearGradient id="gilding">
      <stop offset="0" stop-color="#6d4715"/>
      <stop offset="0.32" stop-color="#f6dd9a"/>
      <stop offset="0.6" stop-color="#c6943d"/>
      <stop offset="1" stop-color="#5c3a10"/>
    </linearGradient>
    <linearGradient id="walnut" x2="0.3" y2="1">
      <stop offset="0" stop-color="#8a4824"/>
      <stop offset="1" stop-color="#47200f"/>
    </linearGradient>
    <linearGradient id="spruce">
      <stop offset="0" stop-color="#d9b273"/>
      <stop offset="0.5" stop-color="#f3dcab"/>
      <stop offset="1" stop-color="#d9b273"/>
    </linearGradient>
    <linearGradient id="brass">
      <stop offset="0" stop-color="#a87c30"/>
      <stop offset="0.35" stop-color="#e6c373"/>
      <stop offset="0.7" stop-color="#b98c3b"/>
      <stop offset="1" stop-color="#dfba69"/>
    </linearGradient>
  </defs>
}

view Soundbox() {
  <path d="M108 728 L738 230 L766 250 Q540 520 286 742 L108 742 Z" fill="url(#walnut)"/>
  <path d="M108 728 L738 230 L750 254 L186 742 L108 742 Z" fill="url(#spruce)"/>
  <path d="M108 728 L738 230" stroke="#7a4a1d" stroke-width="4"/>
  <path d="M750 254 L186 742" stroke="#c6943d" stroke-width="2.5"/>
}

// The points of a line that follows the neck, this far above its lower edge.
fn along_neck(height: F64, from: Int, to: Int) -> List<Text> {
  var points = List<Text>()
  for x in from..=to by 6 {
    points.push("{x},{(shape.neck_y(F64(x)) - height).to_fixed(1)}")
  }

  points
}

view Neck() {
  knee = "C770 122 792 190 766 250 Q750 266 730 238 C738 214 734 186 714 186"
  top = along_neck(62.0, 96, 714).join(" ")
  underside = along_neck(0.0, 96, 714).reversed().join(" ")
  plate = along_neck(39.0, 108, 702) + along_neck(2.0, 108, 702).reversed()

  <path d="M{top} {knee} L{underside} Z" fill="url(#walnut)" stroke="#c6943d" stroke-width="2"/>
  <polygon points={plate.join(" ")} fill="url(#brass)"/>
}

view Column() {
  <g fill="url(#gilding)">
    <rect x="71" y="130" width="38" height="570"/>
    for x in [78, 86, 94, 102] {
      <line x1={x} y1="184" x2={x} y2="650" stroke="#5c3a10" stroke-width="2" opacity="0.45"/>
    }
    <path d="M56 44 H124 C116 70 122 110 111 146 H69 C58 110 64 70 56 44 Z"/>
    <path d="M56 40 L50 14 Q64 32 70 11 Q81 30 90 6 Q99 30 110 11 Q116 32 130 14 L124 40 Z"/>
    <path
      d="M90 136 C74 108 80 82 90 60 C100 82 106 108 90 136 V76 M84 136 Q66 106 69 70 M96 136 Q114 106 111 70"
      fill="none"
      stroke="#6d4715"
      stroke-width="1.5"
      opacity="0.6"
    />
    <path d="M69 680 H111 C112 706 122 716 124 742 H56 C58 716 68 706 69 680 Z"/>
    for (y, width) in [(37, 78), (143, 52), (164, 46), (660, 46), (676, 52)] key y {
      <rect
        x={90 - width / 2}
        y={y}
        width={width}
        height="9"
        rx="4.5"
        stroke="#5c3a10"
        stroke-width="0.7"
      />
    }
  </g>
}

view Base() {
  <path d="M44 768 h44 l-6 16 h-46 Z" fill="url(#gilding)"/>
  <path d="M256 768 h44 l8 16 h-46 Z" fill="url(#gilding)"/>
  <rect
    x="42"
    y="738"
    width="260"
    height="34"
    rx="7"
    fill="url(#walnut)"
    stroke="#c6943d"
    stroke-width="2"
  />
}
