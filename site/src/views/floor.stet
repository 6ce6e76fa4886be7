// The carpets that have been shown, in order. Any of them can be pulled back to the top.
import ../art/picture { Picture }
import ../state
import ./parts { HeartRow }

pub view Floor(on_top: Size?, on.choose: Size) {
  <ol class="floor" aria-label="On the floor">
    for position in 0..state.visit.visitor.cups {
      <li>
        if state.visit.shown.get(position) is some(seen) {
          <button
            class="plain"
            aria-label="Go back to {seen.carpet.name}"
            aria-pressed={position == on_top}
            disabled={not state.visit.is_open()}
            on.click={on.choose(position)}
          >
            <Picture carpet={seen.carpet} is_sideways={true}/>
            <span class="verdict">
              <HeartRow hearts={seen.hearts}/>
              <b class="worth">"≈{state.visit.appraisal(position).worth().with_commas()}"</b>
            </span>
          </button>
        } else {
          <span class="vacant" aria-hidden="true">{position + 1}</span>
        }
      </li>
    }
  </ol>
}
