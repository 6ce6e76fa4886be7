// The stock, rolled up and standing in a row, as a visitor finds it. It's drawn inside the scene.
import ../art/colors { color_of }
import ../art/picture { Pile }
import ../rules/carpet { Carpet }
import ../state

const row_width = 430

// A click on a roll is only a shortcut, since the rack has a button for each.
pub view Rolls(on.unroll: Int) {
  live stock = state.books.stock()
  live spacing = min(38, row_width / max(1, @stock.size))

  <defs>
    <linearGradient id="roundness">
      <stop stop-opacity="0.6"/>
      <stop offset="0.35" stop-opacity="0"/>
      <stop offset="0.6" stop-opacity="0.1"/>
      <stop offset="1" stop-opacity="0.7"/>
    </linearGradient>
  </defs>
  for place, entry in @stock key entry.carpet.serial {
    <g
      class="standing"
      role="presentation"
      transform="translate({472 + @spacing * (2 * place + 1 - @stock.size) / 2} {350 + place % 2 * 7})"
      on.click={on.unroll(entry.carpet.serial)}
    >
      <title>"{entry.carpet.name}, tagged {entry.carpet.tag.with_commas()}"</title>
      <Roll carpet={entry.carpet} girth={F64(@spacing - 3)}/>
    </g>
  }
}

// A roll stands on the origin, and is as tall as its carpet is wide.
view Roll(carpet: Carpet, girth: F64) {
  live width = F64(carpet.design.size.width_cm)
  live height = 45.0 + @width * 0.8
  live radius = girth / 2.0
  live slice = girth * @width / @height

  <ellipse cx="3" rx={@radius + 3.0} ry="6" opacity="0.4"/>
  <g class="roll">
    <svg
      x={-@radius}
      y={-@height}
      width={girth}
      height={@height}
      viewBox="{-@slice / 2.0} {-@width / 2.0} {@slice} {@width}"
    >
      <g transform="rotate(90)"><Pile carpet={carpet}/></g>
    </svg>
    <rect x={-@radius} y={-@height} width={girth} height={@height} fill="url(#roundness)"/>
    <g
      transform="translate(0 {-@height}) scale(1 0.4)"
      fill={color_of(:border_deep, carpet)}
      stroke="#e3d3ae"
      stroke-opacity="0.6"
    >
      for turn in reverse 1..=3 { <circle r={@radius * F64(turn) / 3.0}/> }
    </g>
  </g>
}
