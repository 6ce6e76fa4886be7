// A workshop's row of looms. Those that haven't been paid for are only chalked on the wall.
import ../rules/workshops { Looms, Workshop, most_looms }

table wool_of(workshop: Workshop) -> Literal {
  :camp    => "#a8282a"
  :family  => "#2d7556"
  :atelier => "#3d5fb0"
}

pub view LoomRow(workshop: Workshop, looms: Looms) {
  <svg viewBox="0 0 132 48" width="88" role="img" aria-label="{looms} of {most_looms} looms">
    for place in 0..most_looms {
      <g transform="translate({44 * place + 4} 0)" fill="none" stroke-linecap="round">
        if place < looms {
          <path
            d="M6 16H31"
            stroke="#e3d3ae"
            stroke-width="20"
            stroke-dasharray="1 2"
            stroke-linecap="butt"
          />
          <rect x="6" y="22" width="24" height="18" fill={wool_of(workshop)}/>
          <path d="M18 25l6 6-6 6-6-6z" stroke="#f1e4c6" stroke-width="1.5"/>
          <path d="M2 2v44M34 2v44M0 6h36M0 41h36" stroke="#b07b45" stroke-width="3"/>
        } else {
          <path
            d="M2 2v44M34 2v44M0 6h36M0 41h36"
            stroke="#fff"
            stroke-opacity="0.25"
            stroke-dasharray="2 3"
          />
        }
      </g>
    }
  </svg>
}
