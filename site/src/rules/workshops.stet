// The three weaving workshops: what each can make, and what it charges.
import json { Json }
import random { Rng }
import ./carpet { Carpet, CarpetSize, Design, Dye, Pattern, Price, Register, Weave }

pub table Workshop | label: Str            | second_loom: Price | third_loom: Price {
  camp             | "Red Hill Camp"       | 60                 | 140
  family           | "Anoush & Daughters"  | 120                | 300
  atelier          | "The Cypress Atelier" | 250                | 500
}

pub Workshop is Json

pub const most_looms = 3
pub type Looms = Int where 1 <= it <= most_looms

pub table Workshop.patterns(self) -> List<Pattern> {
  :camp    => [:stripes, :octagons]
  :family  => [:garden, :tree]
  :atelier => [:trellis, :medallion]
}

// A third loom brings a finer weave. The atelier already has silk, so it makes masterpieces.
pub table Workshop.ready_made_weaves(self, looms: Looms) -> List<Weave> {
  :camp    | 3 => [:rustic, :sturdy, :fine]
  :camp    | _ => [:rustic, :sturdy]
  :family  | 3 => [:sturdy, :fine, :silk]
  :family  | _ => [:sturdy, :fine]
  :atelier | _ => [:fine, :silk]
}

// What a workshop charges, as a percentage of a carpet's tag.
pub table cost_percent(looms: Looms) -> Int {
  1 => 68
  2 => 57
  3 => 46
}

pub const commission_percent = 12

// The shop's dealings with one workshop.
pub data Partner {
  workshop: Workshop,
  looms: Looms = 1,
  // This week's finished carpets, including any that have been bought.
  offers: List<Carpet> = [],
  has_commission: Bool = false,
}

pub Partner is Json

pub fn Partner.cost_of(self, carpet: Carpet) -> Price {
  claim result == max(1, carpet.tag * [68, 57, 46][@looms - 1] / 100)

  max(1, carpet.tag * cost_percent(@looms) / 100)
}

pub fn Partner.commission_cost(self, design: Design) -> Price {
  claim result == carpet.usual_tag(design) * [80, 69, 58][@looms - 1] / 100

  carpet.usual_tag(design) * (cost_percent(@looms) + commission_percent) / 100
}

// A commission can have any weave, however few looms there are.
pub fn Partner.can_weave(self, design: Design) -> Bool {
  @workshop.patterns().has(design.pattern) and design.field != design.border
}

pub fn Partner.next_loom_cost(self) -> Price? {
  claim (result is none) == (@looms == most_looms)

  match @looms {
    1 => @workshop.second_loom
    2 => @workshop.third_loom
    3 => none
  }
}

pub fn Partner.carpets_made(self) -> Int {
  @offers.size + if @has_commission { 1 } else { 0 }
}

pub fn Partner.offers_each_once(self) -> Bool {
  every place, offer in @offers {
    every other in 0..place { @offers[other].serial != offer.serial }
  }
}

pub fn Partner.shares_no_offer_with(self, other: Partner) -> Bool {
  @offers.all(ours => other.offers.all(theirs => ours.serial != theirs.serial))
}

pub fn Partner.start_week(edit self, edit register: Register, edit rng: Rng) {
  claim identical(self, Partner { ..old self, offers: @offers, has_commission: false })
  claim @offers.size == @looms + 1 and register.has_just_given(@offers, old register)

  @offers.clear()
  @has_commission = false
  for _ in 0..=@looms { @weave_offer(edit register, edit rng) }
}

// The new loom has a carpet to show at once.
pub fn Partner.add_loom(edit self, edit register: Register, edit rng: Rng) {
  require @looms < most_looms
  claim identical(self, Partner { ..old self, offers: @offers, looms: old @looms + 1 })
  claim @offers.last() is some(offer)
    and @offers == old @offers + [offer]
    and register.has_just_given([offer], old register)

  @looms += 1
  @weave_offer(edit register, edit rng)
}

fn Partner.weave_offer(edit self, edit register: Register, edit rng: Rng) {
  // Only the third loom has a fourth offer.
  is_masterpiece = @workshop == :atelier and @offers.size == most_looms
  dyes = rng.sample(Dye.all, 2)
  design = Design {
    field: dyes[0],
    border: dyes[1],
    pattern: pick(edit rng, @workshop.patterns()),
    size: pick(edit rng, if is_masterpiece { CarpetSize.all[2..] } else { CarpetSize.all[..] }),
    weave: if is_masterpiece { :silk } else { pick(edit rng, @workshop.ready_made_weaves(@looms)) },
  }

  @offers.push(register.enter(design, rng.below(1_000_000), is_masterpiece))
}

fn pick<T: Copy>(edit rng: Rng, choices: [T]) -> T { choices[rng.below(choices.size)] }

// Every season opens with one showpiece and a spread of modest carpets. Only their dyes vary.
const first_pieces: List<(Pattern, CarpetSize, Weave)> = [
  (:medallion, :rug, :silk),
  (:garden, :rug, :sturdy),
  (:octagons, :hall, :rustic),
  (:trellis, :mat, :fine),
  (:tree, :runner, :sturdy),
  (:stripes, :rug, :rustic),
  (:medallion, :mat, :fine),
  (:trellis, :runner, :sturdy),
  (:tree, :rug, :rustic),
  (:octagons, :mat, :sturdy),
  (:stripes, :runner, :rustic),
  (:garden, :mat, :rustic),
]

pub fn first_stock(edit register: Register, edit rng: Rng) -> List<Carpet> {
  claim result.size == 12 and register.has_just_given(result, old register)

  dyes = rng.sample(Dye.all, Dye.all.size)
  var stock = List<Carpet>()
  for at, (pattern, size, weave) in first_pieces {
    field = dyes[at % dyes.size]
    border = dyes[(at + rng.between(1, dyes.size - 1)) % dyes.size]
    stock.push(register.enter(Design { field, border, pattern, size, weave }, rng.below(1_000_000)))
  }

  stock
}
