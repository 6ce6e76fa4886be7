// The room behind the carpets, which gets grander with each move. It's 720 wide and 420 high.
import ../rules/premises { Premises }

data Paint { wall: Literal, trim: Literal, floor: Literal }

table paint_of(premises: Premises) -> Paint {
  :stall    => Paint { wall: "#a9744c", trim: "#7d4f33", floor: "#5a3d2c" }
  :shop     => Paint { wall: "#b5654a", trim: "#2f6f78", floor: "#4c3228" }
  :gallery  => Paint { wall: "#2f6b70", trim: "#c99a45", floor: "#3d2f2e" }
  :emporium => Paint { wall: "#283a72", trim: "#e2b45a", floor: "#2c2634" }
}

pub view Room(premises: Premises) {
  live paint = paint_of(premises)

  <defs>
    <linearGradient id="dusk" x2="0" y2="1">
      <stop stop-color="#39346b"/>
      <stop offset="0.6" stop-color="#d9776a"/>
      <stop offset="1" stop-color="#f6c177"/>
    </linearGradient>
    <radialGradient id="glow">
      <stop stop-color="#ffd98a" stop-opacity="0.45"/>
      <stop offset="1" stop-color="#ffd98a" stop-opacity="0"/>
    </radialGradient>
    <pattern id="wall-stars" width="28" height="28" patternUnits="userSpaceOnUse">
      <path
        d="M14 2l12 12-12 12L2 14zM5.5 5.5h17v17h-17z"
        fill="none"
        stroke="#fff"
        stroke-opacity="0.08"
      />
    </pattern>
    <pattern id="flagstones" width="48" height="48" patternUnits="userSpaceOnUse">
      <path
        d="M24 0l24 24-24 24L0 24z"
        fill="#000"
        fill-opacity="0.1"
        stroke="#000"
        stroke-opacity="0.15"
      />
    </pattern>
  </defs>
  <rect width="720" height="130" fill={@paint.wall}/>
  <rect width="720" height="130" fill="url(#wall-stars)"/>
  <rect y="130" width="720" height="290" fill={@paint.floor}/>
  <rect y="130" width="720" height="290" fill="url(#flagstones)"/>
  for arch in 0..4 {
    <Arch x={105 + 170 * arch} trim={@paint.trim} is_mirrored={arch % 2 == 1}/>
  }
  <rect y="118" width="720" height="14" fill={@paint.trim}/>
  <path
    d="M0 125H720"
    stroke="#f1e4c6"
    stroke-opacity="0.6"
    stroke-width="4"
    stroke-dasharray="0 12"
    stroke-linecap="round"
  />
  if premises == :stall { <Awning/> }
  for lamp in 0..Int(premises) + 2 { <Lamp x={[20, 700, 190, 530, 360][lamp]}/> }
  <ellipse cx="460" cy="275" rx="330" ry="190" fill="url(#glow)" opacity="0.6"/>
}

view Arch(x: Int, trim: Literal, is_mirrored: Bool) {
  live outline = "M-44 120V66c0-26 30-30 44-48c14 18 44 22 44 48v54z"

  <g transform="translate({x} 0) scale({if is_mirrored { -1 } else { 1 }} 1)">
    <path d={@outline} fill="url(#dusk)"/>
    <path
      d="M-44 120V102h12v-8c-6-12 8-16 12-24c4 8 18 12 12 24v10h12v-6h14V66l4-10 4 10v40h18v14z"
      fill="#3a2a4a"
    />
    <path d={@outline} fill="none" stroke={trim} stroke-width="6"/>
  </g>
}

view Awning() {
  for flap in 0..18 {
    <path
      d="M{40 * flap} 0h40v8a20 12 0 0 1-40 0z"
      fill={if flap % 2 == 0 { "#e9d9b5" } else { "#8f3a2c" }}
    />
  }
}

view Lamp(x: Int) {
  <g transform="translate({x} 62)">
    <circle r="60" fill="url(#glow)"/>
    <path d="M0-62v44" stroke="#3a2618" stroke-width="1.5"/>
    <path d="M-7-10h14l4 12-6 12h-10l-6-12z" fill="#ffe2a0" stroke="#8a5a1c" stroke-width="1.5"/>
    <path d="M-8-10l8-11 8 11zM-6 14l6 8 6-8z" fill="#8a5a1c"/>
  </g>
}
