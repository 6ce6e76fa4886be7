// A visitor, sitting on a cushion with a glass of tea. The origin is on the floor beneath them.

pub table Mood | mouth: Literal      | brows: Literal {
  waiting      | "M-1 14q6 3 12 0"   | "M-11-9q4-3 9-1M10-10q5-2 9 1"
  bored        | "M-1 16h11"         | "M-11-7h9M10-7h9"
  curious      | "M0 15q6 1 11-2"    | "M-11-8q4-1 9 0M10-12q5-4 9 0"
  pleased      | "M-3 13q8 7 16 0"   | "M-11-10q4-4 9-1M10-11q5-3 9 1"
  delighted    | "M-4 12q9 14 18 0z" | "M-11-11q4-5 9-2M10-13q5-3 9 2"
  put_out      | "M-1 17q6-5 12 0"   | "M-11-11l9 4M10-7l9-4"
}

type Headwear = scarf | bun | turban | fez | curls

// People alternate between women and men, as their names do.
table headwear_of(person: Int) -> Headwear {
  0 or 6 => :scarf
  2      => :bun
  4 or 7 => :curls
  1 or 5 => :turban
  else   => :fez
}

const skins: List<Literal> = ["#e8b98f", "#c68b5e", "#a06a44", "#dba577", "#855336"]
const hairs: List<Literal> = ["#2a1c1a", "#4d2f22", "#c9c3bd"]

// Nobody wears one of the carpets' dyes, since that would look like a clue.
const cloths: List<Literal> = [
  "#2f7f8a", "#c96f4a", "#5d6b7a", "#c7798b", "#8a6a4a", "#44505f", "#79a3b0",
]

pub view Portrait(person: Size, mood: Mood) {
  live skin = skins[person % skins.size]
  live robe = cloths[person % cloths.size]
  live trim = cloths[(person + 3) % cloths.size]

  <g class="portrait" data-mood={mood.name}>
    <ellipse cy="10" rx="92" ry="14" fill="#000" opacity="0.25"/>
    <rect x="-86" y="-22" width="172" height="34" rx="17" fill="#7c3a2d"/>
    <path
      d="M-72-4H72"
      stroke="#e2b45a"
      stroke-width="3"
      stroke-dasharray="2 6"
      stroke-linecap="round"
    />
    <path
      d="M-16-124c-22 4-28 16-30 40l-2 26c-34 12-34 44-6 44h108c28 0 28-32-6-44l-2-26c-2-24-8-36-30-40z"
      fill={@robe}
    />
    <path d="M-14-124l16 34 16-34z" fill="#f1e4c6"/>
    <path d="M-14-124l16 34 16-34M2-90v30" fill="none" stroke="#e2b45a" stroke-width="3"/>
    <path d="M-44-64q46 10 90 0l1 11q-46 10-92 0z" fill={@trim}/>
    <g fill="none" stroke="#000" stroke-opacity="0.2" stroke-linecap="round">
      <path d="M-52-34q34 2 62 19M52-34q-24 0-46 12" stroke-width="2.5"/>
      <path d="M-34-104q-18 40 8 58M34-104q10 44 34 22" stroke-width="23"/>
    </g>
    <path
      d="M-34-104q-18 40 8 58M34-104q10 44 34 22"
      fill="none"
      stroke={@robe}
      stroke-width="19"
      stroke-linecap="round"
    />
    <circle cx="-17" cy="-41" r="8.5" fill={@skin}/>
    <g transform="translate(78 -92)"><TeaGlass is_full={true}/></g>
    <circle cx="75" cy="-87" r="8.5" fill={@skin}/>
    <rect x="-7" y="-132" width="18" height="18" rx="8" fill={@skin}/>
    <g transform="translate(1 -150) scale(1.12)">
      <g class="head"><Head person={person} mood={mood} skin={@skin} cloth={@trim}/></g>
    </g>
  </g>
}

// Just the head and shoulders, as a picture of its own.
pub view Cameo(person: Size, ...svg) {
  <svg viewBox="-48 -204 100 100" ...><Portrait person={person} mood={:pleased}/></svg>
}

view Head(person: Size, mood: Mood, skin: Literal, cloth: Literal) {
  live headwear = headwear_of(person % 8)
  live hair = hairs[person % hairs.size]

  match @headwear {
    :scarf => <path
      d="M-30-2c-2-42 62-42 60 0c0 16-4 26 2 38q-34 10-68 0c8-12 6-22 6-38z"
      fill={cloth}
    />
    :bun => <path d="M-27 8c-8-50 62-50 54-2zM-20-38a13 13 0 1 0 .1 0z" fill={@hair}/>
    :curls => <circle
      cy="-7"
      r="24"
      fill={@hair}
      stroke={@hair}
      stroke-width="17"
      stroke-dasharray="0 12.5"
      stroke-linecap="round"
    />
    else => <circle cx="-3" cy="-3" r="24" fill={@hair}/>
  }
  <ellipse cx="1" rx="23" ry="25" fill={skin}/>
  if person % 4 == 1 {
    <path d="M-22 2c0 44 46 44 46 0q-6 10-18 6q-18 6-28-6z" fill={@hair}/>
  }
  if person % 4 == 1 { <ellipse cx="5" cy="15" rx="10" ry="6" fill={skin}/> }
  if person % 8 == 3 {
    <path d="M-8 12q6-8 13-4q7-4 13 4q-7 1-13-1q-6 2-13 1z" fill={@hair}/>
  }
  <Face mood={mood} has_glasses={person % 7 == 2}/>
  match @headwear {
    :scarf => <path d="M-25 0c-4-38 54-38 52 0q-8-18-24-19q-18 2-28 19z" fill={cloth}/>
    :bun | :curls => <path d="M-24-2c-4-34 52-34 49-2q-8-12-18-16q-14 12-31 18z" fill={@hair}/>
    :turban => <g stroke="#b9a67e" stroke-width="1.5" fill="#f1e4c6">
      <path d="M-27-8c-14-44 68-44 54-2q-12-8-24-9q-18 2-30 11z"/>
      <path d="M3-19q8-10 18-15M3-19q-10-12-24-13M10-27q-6-9-15-13" fill="none"/>
    </g>
    :fez => <g>
      <path d="M-21-16l5-26h32l6 26q-22-6-43 0z" fill={cloth}/>
      <path
        d="M0-42q-20-2-23 18"
        fill="none"
        stroke="#e2b45a"
        stroke-width="2.5"
        stroke-linecap="round"
      />
    </g>
  }
}

view Face(mood: Mood, has_glasses: Bool) {
  <g fill="none" stroke="#2a1716" stroke-width="1.8" stroke-linecap="round" stroke-linejoin="round">
    <path d={mood.brows}/>
    match mood {
      :delighted => <path d="M-10 0q4-6 8 0M10 0q4-6 8 0"/>
      :bored => <path d="M-10-2h8M10-2h8M-6-1v1M14-1v1"/>
      else => <path d="M-6-2v1M14-2v1" stroke-width="4.5"/>
    }
    <path d="M5 1q4 5 0 7" stroke-opacity="0.4"/>
    <path d={mood.mouth} fill={if mood == :delighted { "#7a2323" } else { "none" }}/>
    if has_glasses {
      <path d="M1-1a7 7 0 1 0 0 .1h6a7 7 0 1 0 0-.1" stroke="#e2b45a" stroke-width="1.5"/>
    }
  </g>
  if mood is :pleased | :delighted {
    <path
      d="M-13 8h2M19 8h1"
      stroke="#d9534a"
      stroke-opacity="0.35"
      stroke-width="8"
      stroke-linecap="round"
    />
  }
}

// A tulip-shaped glass, standing on the origin.
pub view TeaGlass(is_full: Bool) {
  <g class="glass" class.full={is_full}>
    <path
      d="M-7-24c0 8 3 8 2 13c-4 8-1 11 5 11s9-3 5-11c-1-5 2-5 2-13z"
      fill="#fff"
      fill-opacity="0.22"
      stroke="#f1e4c6"
      stroke-opacity="0.8"
    />
    <path
      class="tea"
      d="M-5.5-19c1 4 2 5 1.3 8.2c-3.5 7-1 9.8 4.2 9.8s7.7-2.8 4.2-9.8c-.7-3.2 .3-4.2 1.3-8.2z"
      fill="#d4571c"
    />
  </g>
}
