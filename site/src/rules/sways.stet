// What the lines of a reckoning have to be. The claims in worth.stet hold its code to this. It has
// its own figures and calls none of that code, so that one slip can't change both.
import ./carpet { Carpet }
import ./taste { Hearts }
import ./visitor { Reaction }
import ./worth { Sway }

// An effect grows evenly, from nothing at an equal tag to all of it at twice the tag.
spec fn share_of(full: Int, earlier: Carpet, later: Carpet) -> Int {
  full * min(max(0, earlier.tag - later.tag), later.tag) / later.tag
}

pub spec fn gentleness(position: Size, earlier: Carpet, later: Carpet) -> Int {
  share_of([50, 30, 20, 10][min(position, 3)], earlier, later)
}

pub spec fn spoilage(earlier: Reaction, later: Carpet, hearts: Hearts) -> Int {
  if earlier.hearts < max(2, hearts) { return 0 }
  share_of(40 + 10 * earlier.hearts, earlier.carpet, later)
}

pub spec fn knots_percent(previous: Carpet, later: Carpet) -> Int {
  [-12, -8, -4, -2, 8, 16, 24][3 + Int(later.design.weave) - Int(previous.design.weave)]
}

// Only the strongest counts, and of equals the one that was shown first.
pub spec fn is_strongest_anchor(line: Sway?, shown: [Reaction], later: Carpet) -> Bool {
  percent = line?.percent else 0
  is_unbeaten = every at, seen in shown { gentleness(at, seen.carpet, later) <= percent }
  sway = line else return is_unbeaten
  is_unbeaten and percent > 0 and any at, seen in shown {
    seen.carpet == sway.source
      and gentleness(at, seen.carpet, later) == percent
      and every sooner in 0..at { gentleness(sooner, shown[sooner].carpet, later) < percent }
  }
}

pub spec fn is_strongest_spoiler(
  line: Sway?,
  shown: [Reaction],
  later: Carpet,
  hearts: Hearts,
) -> Bool {
  percent = -(line?.percent else 0)
  is_unbeaten = every seen in shown { spoilage(seen, later, hearts) <= percent }
  sway = line else return is_unbeaten
  is_unbeaten and percent > 0 and any at, seen in shown {
    seen.carpet == sway.source
      and spoilage(seen, later, hearts) == percent
      and every sooner in 0..at { spoilage(shown[sooner], later, hearts) < percent }
  }
}
