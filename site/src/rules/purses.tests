// Whole seasons with regulars, beside a plain model that keeps each person's purse in its pocket.
import json
import random { Rng }
import ./game { Game }
import ./notebook { Bounds, purse_bounds }

data Person {
  visitor: Visitor,
  left: Int,
  // Every sum that they might have left, going by all that they've said and paid.
  possible: List<Int>,
}

data Model {
  people: Map<Int, Person> = Map(),
  book: Set<Int> = Set(),
  fourth_visits: Int = 0,
  tips: Int = 0,
  short_tips: Int = 0,
}

fn Person.hear(edit self, sum: Int, has_it: Bool) {
  expect has_it == (sum <= @left)
  @possible.retain(purse => (sum <= purse) == has_it)
}

fn Person.range(self) -> Bounds {
  Bounds { least: @possible[0], most: @possible[@possible.size - 1] }
}

fn met(visitor: Visitor) -> Person {
  (least, most) = (visitor.calling.least_budget, visitor.calling.most_budget)
  Person {
    visitor,
    left: visitor.budget,
    possible: List.filled_by(most - least + 1, at => least + at),
  }
}

// Shows a few carpets, and asks prices at the edges of what pleases and of what they have.
fn Model.host(edit self, edit game: Game, edit rng: Rng) {
  visitor = copy game.visit.visitor
  edit person = @people.get_or_insert(visitor.person, met(visitor))
  expect person.visitor == visitor
  @book.swap_remove(visitor.person)

  stock = game.books.stock().sorted_by(entry => -visitor.taste.hearts_for(entry.carpet.design))
  for entry in stock[..min(3, stock.size)] { game.play(:unroll(entry.carpet.serial)) }
  for seen in game.visit.shown { person.hear(seen.carpet.tag, seen.can_afford_tag) }
  if rng.chance(0.1) { game.play(:invite_back) }

  cash = game.books.cash
  while game.visit.is_open() {
    seen = rng.choice(game.visit.shown) else break
    at_home = seen.carpet.tag * [25, 55, 100, 155, 220][seen.hearts] / 100
    prices = [
      at_home / 2,
      at_home * 4 / 5,
      at_home,
      at_home + 1,
      person.left,
      person.left + 1,
      max(1, person.left - 3),
    ]
    price = prices[rng.below(prices.size)]
    game.play(:ask(seen.carpet.serial, price))
    if game.visit.deal() is none {
      person.hear(price, game.visit.refusals.last()?.objection != :beyond_purse)
      continue
    }

    // A delighted buyer hands over a dinar for each whole ten in the price, while they have any.
    var tip = 0
    if seen.hearts >= 3 and price <= at_home {
      while 10 * (tip + 1) <= price and price + tip < person.left { tip += 1 }
      if 10 * (tip + 1) <= price { @short_tips += 1 }
    }

    @tips += tip
    expect game.books.cash == cash + price + tip and game.books.tips() == @tips
    person.hear(price + tip, true)
    person.left -= price + tip
    person.possible = person.possible.map(purse => purse - price - tip)
    person.hear(1, person.left > 0)
    if seen.hearts >= 2 and price <= at_home and person.left > 0 and game.week < 10 {
      @book.add(visitor.person)
    }
  }

  game.play(:say_goodbye)
  expect purse_bounds(visitor.calling, game.visit.notes()) == person.range()
}

fn Model.play_week(edit self, edit game: Game, edit rng: Rng, letter: Int?) {
  var callers = List<Int>()
  while game.stage == :showroom {
    callers.push(game.visit.visitor.person)
    @host(edit game, edit rng)
    game.play(:carry_on)
  }

  expect callers.size == (if letter is none { 3 } else { 4 }) and callers.get(3) == letter
  expect not callers[..3].any(caller => caller == letter)
  if letter is not none { @fourth_visits += 1 }
  expect Set.of(game.regulars.keys()) == @book
  for number, last in game.regulars {
    expect purse_bounds(last.visitor.calling, last.notes()) == @people[number].range()
    paid = game.books.bought_by(last.visitor).sum(entry => entry.takings() + entry.tip())
    expect paid + @people[number].left == last.visitor.budget
  }
}

test "the book, the letters, the tips and the purses agree with a plain model, through saves and whole seasons" {
  set_time_limit(120s)
  var fourth_visits = 0, tips = 0, short_tips = 0
  for seed in 0..30 {
    var game = Game(u32(seed)), rng = random.new(seed), model = Model {}, letter: Int? = none
    while game.stage != :season_over {
      model.play_week(edit game, edit rng, letter)
      for partner in copy game.partners {
        for offer in partner.offers { game.play(:buy(partner.workshop, offer.serial)) }
      }

      letter = if rng.chance(0.8) { rng.choice(game.regulars.keys()) } else { none }
      if letter is some(person) { game.play(:write_to(person)) }
      game = json.try_decode<Game>(json.encode(game)) else panic("the save was refused")
      game.play(:open_shop)
    }

    fourth_visits += model.fourth_visits
    tips += model.tips
    short_tips += model.short_tips
  }

  expect fourth_visits > 100 and tips > 1000 and short_tips > 10
}
