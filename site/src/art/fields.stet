// The six patterns. Each gives the yarn at a knot, counted from the middle of the carpet, or none
// where the plain ground shows.
import ../rules/carpet { Pattern }
import ./motifs { Outline, Yarn, Yarns, motif, rosette, zigzag }

// The part inside the borders. `whim` holds the weaver's own choices.
pub data Field { half_width: Int, half_length: Int, whim: u32 }

const bright: Yarns = [:cream, :border, :accent]
const bold: Yarns = [:border, :cream, :ink]
const tone_on_tone: Yarns = [:field_pale, :field_deep, :cream]

pub fn Field.yarn_at(self, pattern: Pattern, x: Int, y: Int) -> Yarn {
  figure = match pattern {
    :stripes => @stripes(x.abs(), y.abs())
    :octagons => @octagons(x.abs(), y.abs())
    :garden => @garden(x.abs(), y.abs())
    :tree => @tree(x.abs(), y)
    :trellis => @trellis(x.abs(), y.abs())
    :medallion => @medallion(x.abs(), y.abs())
  }

  figure else :field
}

// The weaver's answer to one question, which is a number below `count`.
pub fn Field.choose(self, question: Int, count: Int) -> Int {
  (@whim * (2 * question + 7) / 11 + @whim / (question + 2)) % count
}

// Where a knot falls in a row of tiles that's centered on the carpet.
data Tile { index: Int, offset: Int }

fn tile(position: Int, radius: Int, count: Int) -> Tile {
  shifted = position + count % 2 * radius
  Tile { index: shifted / (2 * radius), offset: shifted % (2 * radius) - radius }
}

fn Field.stripes(self, x: Int, y: Int) -> Yarn? {
  radius = (@half_width / 5).clamp(2, 4)
  row = tile(y, radius + 4, 1)
  match row.offset.abs() - radius {
    2 => return if row.index % 2 == 0 { :cream } else { :ink }
    3 => return :border
    4 => return if x % 4 < 2 { :cream } else { :border_deep }
    else => {}
  }

  column = tile(x, radius + 1, row.index)
  if (row.index + @choose(0, 2)) % 2 == 0 {
    return motif(radius, @choose(row.index, 3), column.offset, row.offset, bright)
  }

  match 2 * row.offset - 2 * zigzag(x, radius) + radius {
    -1..=0 => :accent
    1..=2 => :field_pale
    3..=99 => :field_deep
    else => none
  }
}

fn Field.octagons(self, x: Int, y: Int) -> Yarn? {
  columns = 1 + @half_width / 14
  radius = @half_width / columns
  rows = (@half_length + radius / 3) / radius
  row_radius = @half_length / rows
  (column, row) = (tile(x, radius, columns), tile(y, row_radius, rows))
  if y > rows * row_radius { return :field_deep }

  // The quarters alternate in color, as those of a Turkmen gul do.
  quarter: Yarn = if column.offset * row.offset > 0 { :border } else { :border_deep }
  rings: Yarns = [quarter, if @choose(0, 2) == 0 { :field_deep } else { :border_pale }, :field]
  if rosette(:octagon, min(radius, row_radius) - 2, column.offset, row.offset, rings)
      is some(yarn) {
    return yarn
  }

  (from_side, from_end) = (radius - column.offset.abs(), row_radius - row.offset.abs())
  if motif(radius / 4, @choose(1, 3), from_side, from_end, bright) is some(yarn) { return yarn }
  if column.offset == 0 or row.offset == 0 { :ink } else { none }
}

fn Field.garden(self, x: Int, y: Int) -> Yarn? {
  columns = 2 + @half_width / 11
  radius = @half_width / columns
  rows = @half_length / radius
  (column, row) = (tile(x, radius, columns), tile(y, radius, rows))
  if x > columns * radius or y > rows * radius { return :field_deep }
  if max(column.offset.abs(), row.offset.abs()) == radius {
    return if column.offset.abs() == row.offset.abs() { :ink } else { :cream }
  }

  bed = column.index * 2 + row.index * 5
  is_shaded = (column.index + row.index) % 2 == 0
  yarns = if is_shaded { bright } else { bold }
  flower = motif(radius - 2, @choose(bed, 3), column.offset, row.offset, yarns)
  if flower is none and is_shaded { :field_deep } else { flower }
}

fn Field.trellis(self, x: Int, y: Int) -> Yarn? {
  radius = 5 + @half_width / 7 + @choose(0, 2)
  (across, along) = (zigzag(x, radius), zigzag(y, radius))
  gap = (across + along - radius).abs()
  if gap == 0 {
    return if across == 0 or along == 0 { :accent } else { :cream }
  }

  if gap == 1 { return :field_deep }
  if across + along < radius {
    motif((radius - 2) / 2, @choose(1, 3), across, along, bold)
  } else {
    motif((radius - 2) / 2, @choose(2, 3), radius - across, radius - along, [
      :field_pale, :accent, :cream,
    ])
  }
}

// A flowering tree that grows from an urn, under an arch.
fn Field.tree(self, x: Int, y: Int) -> Yarn? {
  from_top = y + @half_length
  under_arch = from_top - 1 - x * x / (@half_width + 4) - min(x, 2)
  if under_arch < 0 {
    return @sprigs(x, y, [:border_pale, :border_deep, :cream]) else :border
  }

  if under_arch < 2 {
    return if under_arch == 0 { :ink } else { :cream }
  }

  urn = 2 + @half_width / 6
  if rosette(:diamond, urn + 1, x, y - @half_length + urn, [:border, :accent, :ink]) is some(yarn) {
    return yarn
  }

  if from_top < 5 { return none }
  if x <= @half_width / 22 { :cream } else { @branches(x, y) }
}

// Branches rise from the trunk at a slant, with a blossom at the tip and leaves along the way.
fn Field.branches(self, x: Int, y: Int) -> Yarn? {
  blossom = (@half_width / 6).clamp(1, 4)
  tip = @half_width - blossom - 1
  spacing = blossom + 2 + @choose(0, 2)
  lowest = @half_length - 6 - @half_width / 3
  height = lowest - y - min(x, tip) / 2 + spacing
  if height < 0 { return none }

  // The branches shorten as they near the arch, and then stop.
  branch = tile(height, spacing, 0)
  fork = lowest - branch.index * 2 * spacing
  headroom = fork + @half_length - spacing
  reach = if headroom < tip * 3 / 2 { tip / 2 } else { tip }
  if headroom < reach + 2 { return none }

  level = fork - reach / 2 - y
  yarns = if branch.index % 2 == 0 { bold } else { bright }
  if motif(blossom, @choose(branch.index, 3), x - reach, level, yarns) is some(yarn) { return yarn }
  if x >= reach { return none }
  if branch.offset == 0 { return :cream }
  if x % 4 >= 2 and branch.offset.abs() <= 1 + blossom / 3 { :field_pale } else { none }
}

fn Field.medallion(self, x: Int, y: Int) -> Yarn? {
  outline = if @half_width < 19 {
    Outline.all[@choose(0, 2) * 2]
  } else {
    Outline.all[2 + @choose(0, 2)]
  }

  radius = @half_width * 4 / 5

  // A runner is long enough for three.
  is_long = @half_length > 3 * @half_width
  along = if is_long { tile(y, @half_length * 3 / 10, 1).offset } else { y }
  if y < @half_length - 2 * radius / 3 or not is_long {
    if rosette(outline, radius, x, along * 5 / 6, [:border, :field_deep, :border_pale])
        is some(yarn) {
      return yarn
    }
  }

  pendant = radius * 6 / 5 + radius / 4
  if not is_long
      and rosette(:diamond, radius / 3, x, y - pendant, [:accent, :border, :ink]) is some(yarn) {
    return yarn
  }

  corner_rings: Yarns = [:border_deep, :border, :field_deep]
  corner = rosette(outline, @half_width * 3 / 5, @half_width - x, @half_length - y, corner_rings)
  if corner is none { @sprigs(x, y, tone_on_tone) } else { corner }
}

// Small flowers, scattered in staggered rows.
fn Field.sprigs(self, x: Int, y: Int, yarns: Yarns) -> Yarn? {
  radius = 1 + @half_width / 26
  row = tile(y.abs(), radius + 1, 1)
  motif(
    radius,
    row.index % 2 + @choose(3, 3),
    tile(x, radius + 2, row.index).offset,
    row.offset,
    yarns,
  )
}
