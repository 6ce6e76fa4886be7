// A carpet's chart, which has the yarn for every knot. A finer weave really has more of them.
import ../rules/carpet { Carpet, CarpetSize, Weave }
import ./fields { Field }
import ./motifs { Yarn, motif, zigzag }

// The knots are in rows, from the top left. Both sides have an odd number, so there's a middle.
pub data Chart { width: Int, length: Int, knots: List<Yarn> }

table rustic_half_width(size: CarpetSize) -> Int {
  :mat    => 18
  :runner => 17
  :rug    => 24
  :hall   => 30
}

table knots_percent(weave: Weave) -> Int {
  :rustic => 100
  :sturdy => 125
  :fine   => 155
  :silk   => 190
}

// One ring of the border, and how many knots wide it is.
type Band = line(Yarn) | beads | chain | frieze(radius: Int, width: Int)

table Band.width(self) -> Int {
  :line(_) or :beads => 1
  :chain             => 3
  :frieze(_, width)  => width
}

// From the edge inward.
table bands_for(half_width: Int) -> List<Band> {
  0..=23  => [:line(:ink), :frieze(2, 5), :line(:ink)]
  24..=33 => [:line(:ink), :frieze(2, 7), :beads, :line(:ink)]
  34..=43 => [:line(:ink), :beads, :frieze(3, 9), :beads, :line(:ink)]
  else    => [:line(:ink), :chain, :line(:ink), :frieze(4, 11), :line(:ink), :beads, :line(:cream)]
}

pub fn chart_of(carpet: Carpet) -> Chart {
  claim is_signed(result.knots, carpet.serial)

  design = carpet.design
  half_width = rustic_half_width(design.size) * knots_percent(design.weave) / 100
  half_length = half_width * design.size.length_cm / design.size.width_cm
  bands = bands_for(half_width)
  margin = bands.sum(band => band.width())
  field = Field {
    half_width: half_width - margin,
    half_length: half_length - margin,
    whim: u32.wrap(carpet.seed),
  }

  var knots = List<Yarn>()
  for y in -half_length..=half_length {
    right_half = List.filled_by(half_width + 1, x => {
      (from_side, from_end) = (half_width - x, half_length - y.abs())
      border_yarn(bands, field, min(from_side, from_end), max(from_side, from_end))
        else field.yarn_at(design.pattern, x, y)
    })

    knots.extend(right_half[1..].reversed())
    knots.extend(right_half)
  }

  sign(edit knots, carpet.serial)
  Chart { width: 2 * half_width + 1, length: 2 * half_length + 1, knots }
}

// The serial is knotted into the top edge in binary, so that no two carpets have the same chart.
fn sign(edit knots: [Yarn], serial: Int) {
  claim is_signed(knots, serial)

  for bit in 0..12 {
    knots[3 + 2 * bit] = if (serial >> bit) & 1 == 1 { :accent } else { :ink }
  }
}

spec fn is_signed(knots: [Yarn], serial: Int) -> Bool {
  knots.size > 25 and every bit in 0..12 {
    (knots[3 + 2 * bit] == :accent) == ((serial >> bit) & 1 == 1)
  }
}

// A season's serials are all different and below 400, as `game.carpets_are_unique` shows.
pub proof fn knots_differ(one: Carpet, other: Carpet) {
  require 0 <= one.serial < other.serial < 4096
  claim if chart_of(one) returns ours and chart_of(other) returns theirs {
    ours.knots != theirs.knots
  }

  prove any bit in 0..12 { (one.serial >> bit) & 1 != (other.serial >> bit) & 1 }
}

// `inset` is the distance from the nearest edge, and `along` the distance from the corner.
fn border_yarn(bands: [Band], field: Field, inset: Int, along: Int) -> Yarn? {
  var start = 0
  for band in bands {
    middle = start + band.width() / 2
    start += band.width()
    if inset < start { return band.yarn_at(field, inset - middle, along - middle) }
  }

  none
}

fn Band.yarn_at(self, field: Field, across: Int, along: Int) -> Yarn {
  match self {
    :line(yarn) => yarn
    :beads => if along % 2 == 0 { :cream } else { :border_deep }
    :chain => if across + 1 == zigzag(along, 2) { :cream } else { :field_deep }
    :frieze(radius, _) => frieze(field, radius, across, along) else :border
  }
}

fn frieze(field: Field, radius: Int, across: Int, along: Int) -> Yarn? {
  step = 2 * radius + 2
  index = (along + radius + 1).floor_div(step)
  offset = along - index * step
  if index % 2 == 0 {
    return motif(radius, field.choose(5, 3), offset, across, [:cream, :field, :ink])
  }

  match field.choose(6, 3) {
    0 => motif(radius, field.choose(7, 3), offset, across, [:border_deep, :accent, :cream])
    1 => motif(radius - 1, field.choose(7, 3), offset, across, [:border_pale, :field, :ink])
    else => {
      // A slanting leaf, which leans the other way each time.
      lean = if index % 4 == 1 { offset - across } else { offset + across }
      if across.abs() > radius or lean.abs() > 1 {
        none
      } else if lean == 0 {
        :border_pale
      } else {
        :border_deep
      }
    }
  }
}

// An SVG path with a stroke along each run of this yarn.
pub fn Chart.path(self, yarn: Yarn) -> Text {
  var path = ""
  for y, row in @knots.chunks(@width) {
    var x = 0
    while x < row.size {
      start = x
      while x < row.size and row[x] == row[start] { x += 1 }
      if row[start] == yarn { path.add("M{start} {y}h{x - start}") }
    }
  }

  path
}
