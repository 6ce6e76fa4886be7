// What a carpet seems worth, given the ones that were unrolled before it. Nothing here is secret
// from the player, since it all follows from the tags and the reactions.
import ./carpet { Carpet, Price }
import ./taste { Hearts }
import ./sways { is_strongest_anchor, is_strongest_spoiler, knots_percent }
import ./visitor { Reaction, Worth }

// What an earlier carpet does to a later one's worth.
pub data Sway { source: Carpet, percent: Int }

// Three earlier carpets can sway this one, and each has one name, from here to a sale's credits.
// The anchor makes it feel gentle, the foil makes its knots look finer, coarser or the same, and
// the spoiler spoils it.
pub type Appraisal {
  // What the carpet would have seemed worth if it had been shown first.
  pub readonly alone: Int,
  pub readonly anchor: Sway?,
  pub readonly foil: Sway?,
  pub readonly spoiler: Sway?,
}
  claim 0 <= @alone <= 220_000
  claim 0 <= percent_of(@anchor) <= 50
  claim -12 <= percent_of(@foil) <= 24
  claim -80 <= percent_of(@spoiler) <= 0

pub table percent_of_tag(hearts: Hearts) -> Int {
  0 => 25
  1 => 55
  2 => 100
  3 => 155
  4 => 220
}

// A carpet's tag adjusted for taste, with no other carpet there to sway it.
pub fn worth_at_home(tag: Price, hearts: Hearts) -> Int {
  claim result == tag * [25, 55, 100, 155, 220][hearts] / 100

  tag * percent_of_tag(hearts) / 100
}

// First impressions count for most. The position is that of the expensive piece, from 0.
pub table most_anchor_percent(position: Size) -> Int {
  0    => 50
  1    => 30
  2    => 20
  else => 10
}

pub table most_spoil_percent(hearts: Hearts) -> Int {
  0 or 1 => 0
  2      => 60
  3      => 70
  4      => 80
}

// What each grade of knots adds or takes off, against the carpet just before.
pub const finer_percent = 8
pub const coarser_percent = 4

// What's taken off if the two have the same knots.
pub const sameness_percent = 2

// An earlier piece has its full effect once its tag is twice the later one's.
fn scaled_by_gap(most: Size, earlier_tag: Price, later_tag: Price) -> Int {
  claim 0 <= result <= most
  claim if earlier_tag <= later_tag { result == 0 }
  claim if earlier_tag >= 2 * later_tag { result == most }

  if earlier_tag <= later_tag { return 0 }
  if earlier_tag >= 2 * later_tag { return most }
  most * (earlier_tag - later_tag) / later_tag
}

fn anchor_percent(position: Size, earlier_tag: Price, later_tag: Price) -> Int {
  scaled_by_gap(most_anchor_percent(position), earlier_tag, later_tag)
}

// A dearer piece spoils this one only if the visitor loved it, and doesn't love this one more.
fn spoil_percent(earlier: Reaction, carpet: Carpet, hearts: Hearts) -> Int {
  if hearts > earlier.hearts { return 0 }
  scaled_by_gap(most_spoil_percent(earlier.hearts), earlier.carpet.tag, carpet.tag)
}

// The earlier piece that does most to make this one's price feel gentle.
pub fn anchor_for(earlier: [Reaction], carpet: Carpet) -> Sway? {
  claim is_strongest_anchor(result, earlier, carpet)

  var strongest: Sway? = none
  for position, seen in earlier {
    percent = anchor_percent(position, seen.carpet.tag, carpet.tag)
    if percent > percent_of(strongest) { strongest = Sway { source: seen.carpet, percent } }
  }

  strongest
}

// The earlier piece that the visitor can't stop thinking about.
fn spoiler_for(earlier: [Reaction], carpet: Carpet, hearts: Hearts) -> Sway? {
  claim is_strongest_spoiler(result, earlier, carpet, hearts)

  var strongest: Sway? = none
  for seen in earlier {
    percent = -spoil_percent(seen, carpet, hearts)
    if percent < percent_of(strongest) { strongest = Sway { source: seen.carpet, percent } }
  }

  strongest
}

// How many grades finer a carpet's knots are than those before it. Coarser ones give less than 0.
pub fn grades_finer(previous: Carpet, carpet: Carpet) -> Int {
  carpet.design.weave.grade - previous.design.weave.grade
}

// Knots look finer straight after coarse ones and coarser after fine ones, and more of the same is
// a little dull.
pub fn foil_for(earlier: [Reaction], carpet: Carpet) -> Sway? {
  // Every piece gives the next a percentage, though that may round to no dinars.
  claim (percent_of(result) != 0) == (earlier.size > 0)
  claim -12 <= percent_of(result) <= 24

  previous = (try earlier.last()).carpet
  step = grades_finer(previous, carpet)
  per_grade = if step > 0 { finer_percent } else { coarser_percent }
  percent = if step == 0 { -sameness_percent } else { per_grade * step }
  Sway { source: previous, percent }
}

pub fn percent_of(sway: Sway?) -> Int { sway?.percent else 0 }

pub fn appraise(earlier: [Reaction], carpet: Carpet, hearts: Hearts) -> Appraisal {
  claim never panics
  claim result.alone == carpet.tag * [25, 55, 100, 155, 220][hearts] / 100
  claim is_strongest_anchor(result.anchor, earlier, carpet)
  claim is_strongest_spoiler(result.spoiler, earlier, carpet, hearts)
  claim if earlier.last() is some(previous) {
    result.foil is some(sway)
      and sway.source == previous.carpet
      and sway.percent == knots_percent(previous.carpet, carpet)
  } else {
    result.foil is none
  }

  Appraisal {
    alone: worth_at_home(carpet.tag, hearts),
    anchor: anchor_for(earlier, carpet),
    foil: foil_for(earlier, carpet),
    spoiler: spoiler_for(earlier, carpet, hearts),
  }
}

// Each sway is rounded by itself, so that the lines that the player sees add up exactly.
pub fn Appraisal.dinars(self, sway: Sway?) -> Int {
  require -100 <= percent_of(sway) <= 100
  claim never panics

  // It's the percentage of the carpet's worth alone, less any fraction of a dinar.
  spec hundredths = @alone * percent_of(sway)
  claim if hundredths >= 0 { 0 <= hundredths - 100 * result < 100 }
  claim if hundredths <= 0 { 0 <= 100 * result - hundredths < 100 }

  @alone * percent_of(sway) / 100
}

// All that the earlier carpets do to this one, as a percentage.
pub fn Appraisal.net_percent(self) -> Int {
  percent_of(@anchor) + percent_of(@foil) + percent_of(@spoiler)
}

pub fn Appraisal.worth(self) -> Worth {
  claim never panics
  claim result == @alone + [@anchor, @foil, @spoiler].sum(line => @dinars(line))

  // Rounding never puts it as much as three dinars from the percentage that the rack forecast.
  claim (100 * result - @alone * (100 + @net_percent())).abs() < 300

  // No order of showing takes off more than 92%, or adds more than 74%.
  claim 8 * @alone <= 100 * result <= 174 * @alone

  @alone + @dinars(@anchor) + @dinars(@foil) + @dinars(@spoiler)
}

fn Appraisal.dinars_from(self, source: Carpet, sway: Sway?) -> Int {
  if sway?.source.serial == source.serial { @dinars(sway) } else { 0 }
}

// What an earlier carpet took off, by spoiling this one or by its knots.
fn Appraisal.taken_off_by(self, source: Carpet) -> Int {
  -@dinars_from(source, @spoiler) - min(0, @dinars_from(source, @foil))
}

// What's left of the anchor's line, once all that its carpet took off is set against it.
pub fn Appraisal.anchor_left(self) -> Int {
  sway = @anchor else return 0
  max(0, @dinars(sway) - @taken_off_by(sway.source))
}

// What's left of a foil's line that adds. It bears only what its carpet's line as anchor couldn't.
pub fn Appraisal.foil_left(self) -> Int {
  sway = @foil else return 0
  still_owed = max(0, @taken_off_by(sway.source) - @dinars_from(sway.source, @anchor))
  max(0, @dinars(sway) - still_owed)
}

// The rack forecasts a range from the fewest hearts and the most, which has to cover those between.
pub proof fn more_hearts_never_hurt(
  earlier: [Reaction],
  carpet: Carpet,
  fewer: Hearts,
  more: Hearts,
) {
  require fewer <= more
  claim appraise(earlier, carpet, fewer).net_percent()
    <= appraise(earlier, carpet, more).net_percent()
}

// "How to play" says that spoiling undoes a piece's gentleness. That holds even if the reckoning
// names another, stronger spoiler.
pub proof fn spoiling_undoes_gentleness(
  earlier: [Reaction],
  position: Size,
  carpet: Carpet,
  hearts: Hearts,
) {
  require position < earlier.size and earlier[position].hearts >= max(2, hearts)
  claim -percent_of(appraise(earlier, carpet, hearts).spoiler)
    >= sways.gentleness(position, earlier[position].carpet, carpet)

  loved = earlier[position]
  prove sways.spoilage(loved, carpet, hearts) >= sways.gentleness(position, loved.carpet, carpet)
}
