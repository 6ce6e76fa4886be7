// The small figures that carpets are made of, drawn knot by knot.

// A carpet has two dyes in three strengths each, and three yarns for outlines and details.
pub type Yarn =
  | field
  | field_deep
  | field_pale
  | border
  | border_deep
  | border_pale
  | ink
  | cream
  | accent

// The yarns for a motif's #, o and *.
pub type Yarns = [Yarn; 3]

// Motifs that stand side by side here have the same size, and the sizes are 3, 5, 7 and 9.
const sampler: List<Text> = [
  """
    .#. o.o .o.
    #*# .#. o#o
    .#. o.o .o.
    """,
  """
    ..#.. .#.#. o.#.o
    .#o#. ##o## ..#..
    #o*o# .o*o. ##*##
    .#o#. ##o## ..#..
    ..#.. .#.#. o.#.o
    """,
  """
    ..#.#.. ..###.. ...#...
    ..###.. .o.#.o. .o###o.
    ###o### #..o..# .##.##.
    .#o*o#. ##o*o## ##.*.##
    ###o### #..o..# .##.##.
    ..###.. .o.#.o. .o###o.
    ..#.#.. ..###.. ...#...
    """,
  """
    ..#...#.. ..##.##.. ...###...
    ..##.##.. ....#.... .oo.#.oo.
    ####o#### #..ooo..# .oo.#.oo.
    .##ooo##. #.oo*oo.# #..***..#
    ..oo*oo.. .#o***o#. ###*o*###
    .##ooo##. #.oo*oo.# #..***..#
    ####o#### #..ooo..# .oo.#.oo.
    ..##.##.. ....#.... .oo.#.oo.
    ..#...#.. ..##.##.. ...###...
    """,
]

const motifs_of_a_size = 3

// The yarn at this offset from a motif's middle, or none where the ground shows. It's the largest
// motif that fits the radius, and any number will do to choose among those.
pub fn motif(radius: Int, choice: Int, x: Int, y: Int, yarns: Yarns) -> Yarn? {
  reach = radius.clamp(1, sampler.size)
  if x.abs() > reach or y.abs() > reach { return none }

  // Each motif is followed by a space or a newline.
  stride = 2 * reach + 2
  column = choice.floor_mod(motifs_of_a_size) * stride + x + reach
  match sampler[reach - 1][(y + reach) * stride * motifs_of_a_size + column] {
    '#' => yarns[0]
    'o' => yarns[1]
    '*' => yarns[2]
    else => none
  }
}

pub type Outline = diamond | octagon | star | lobed

// How far out a knot lies, measured so that equal distances trace the outline.
pub fn Outline.distance(self, x: Int, y: Int) -> F64 {
  (across, along) = (F64(x.abs()), F64(y.abs()))
  square = max(across, along)
  match self {
    :diamond => across + along
    :octagon => max(square, (across + along) * 0.7)
    :star => min(square * 1.38, across + along)
    :lobed => across.hypot(along) / (0.86 + 0.14 * (6.0 * along.atan2(across)).cos().abs())
  }
}

// A large figure of nested rings, from the outermost in, with a motif at its heart.
pub fn rosette(outline: Outline, radius: Int, x: Int, y: Int, rings: Yarns) -> Yarn? {
  depth = F64(radius) + 0.5 - outline.distance(x, y)
  if depth < 0.0 { return none }
  if depth < 1.2 { return :cream }

  ring_width = F64(radius) / 3.0
  ring = (depth / ring_width).floor().to_int_clamped(0, 2)
  if ring > 0 and radius > 8 and depth - F64(ring) * ring_width < 1.1 { return :ink }
  if motif(radius / 5, radius, x, y, [:cream, :accent, :ink]) is some(yarn) { return yarn }
  if radius > 12
      and ring < 2
      and is_petal(x, y, ring, depth / ring_width - F64(ring) - 0.58, ring_width) {
    return if ring == 0 { :cream } else { :accent }
  }

  rings[ring]
}

// Petals are dotted round the middle of a ring. `off_middle` is a fraction of the ring's width.
fn is_petal(x: Int, y: Int, ring: Int, off_middle: F64, ring_width: F64) -> Bool {
  half_count = if ring == 0 { 12.0 } else { 6.0 }
  sideways = (half_count * F64(y).atan2(F64(x))).sin() * F64(x).hypot(F64(y)) / half_count
  sideways.hypot(off_middle * ring_width) < ring_width * 0.19
}

// Rises and falls by one knot at each step, between 0 and `height`.
pub fn zigzag(position: Int, height: Int) -> Int { (position.floor_mod(2 * height) - height).abs() }
