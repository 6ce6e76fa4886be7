// What the notebook makes of the season as it stands, worked out once for all the screens.
import ./rules/notebook { Bounds }
import ./rules/taste { Taste }
import ./rules/visitor { Worth }
import ./state
import ./words

// The tastes that the visitor could still have.
pub live suspects = notebook.suspects(state.notes.reactions)

// Where their limit lies, for a carpet that seems worth this much.
pub fn limit_for(worth: Worth) -> Bounds {
  notebook.price_bounds(state.visit.visitor.calling, state.notes, worth)
}

pub data Expected { key person: Int, name: Text, suspects: List<Taste> }

// The tastes that are still possible for the guest and the regular who are coming back next week,
// if there are any.
pub live expected = state.season.coming_back().map(last => Expected {
  person: last.visitor.person,
  name: words.name_of(last.visitor),
  suspects: notebook.suspects(last.notes().reactions),
})
