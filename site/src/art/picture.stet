// Draws a carpet from its chart.
import ../rules/carpet { Carpet }
import ./chart { chart_of }
import ./colors { color_of }
import ./motifs { Yarn }

const fringe_cm = 7

// The carpet upright, for use inside an <svg>. It's centered on the origin, and a unit is 1 cm.
pub view Pile(carpet: Carpet, shows_knots: Bool = false) {
  live chart = chart_of(carpet)
  live width = F64(carpet.design.size.width_cm)
  live length = F64(carpet.design.size.length_cm)
  live scale = "scale({@width / F64(@chart.width)} {@length / F64(@chart.length)})"

  <g
    class="pile"
    data-serial={carpet.serial}
    transform="translate({-@width / 2.0} {-@length / 2.0})"
  >
    <path
      d="M1 0H{@width - 1.0}M1 {@length}H{@width - 1.0}"
      stroke="#e3d3ae"
      stroke-width={2 * fringe_cm}
      stroke-dasharray="1.1 1.1"
    />
    <rect width={@width} height={@length} fill={color_of(:field, carpet)}/>
    // The strokes overlap a little, so that no ground shows between two rows.
    <g transform="{@scale} translate(0 0.5)" stroke-width="1.08">
      for yarn in Yarn.all {
        <path d={@chart.path(yarn)} stroke={color_of(yarn, carpet)}/>
      }
    </g>
    if shows_knots {
      <KnotLines width={@chart.width} length={@chart.length} transform={@scale}/>
    }
  </g>
}

// The furrows between knots. Each set is the dashes of one very wide stroke.
view KnotLines(width: Int, length: Int, ...g) {
  <g stroke="#000" stroke-opacity="0.16" stroke-dasharray="0.14 0.86" ...>
    <path d="M0 {F64(length) / 2.0}h{width}" stroke-width={length}/>
    <path d="M{F64(width) / 2.0} 0v{length}" stroke-width={width}/>
  </g>
}

// A whole picture of a carpet, which is upright unless it's told to lie on its side.
pub view Picture(carpet: Carpet, is_sideways: Bool = false, shows_knots: Bool = false, ...svg) {
  live across = F64(carpet.design.size.width_cm)
  live along = F64(carpet.design.size.length_cm + 2 * fringe_cm)
  live width = if is_sideways { @along } else { @across }
  live height = if is_sideways { @across } else { @along }

  <svg viewBox="{-@width / 2.0} {-@height / 2.0} {@width} {@height}" aria-hidden="true" ...>
    <g transform="rotate({if is_sideways { -90 } else { 0 }})">
      <Pile carpet={carpet} shows_knots={shows_knots}/>
    </g>
  </svg>
}
