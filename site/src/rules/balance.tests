// Whole seasons, played by shopkeepers who know only what a player would. They check that the game
// rewards what it sets out to teach.
import json
import ./books { Entry }
import ./game { Game }
import ./notebook { Bounds, price_bounds, purse_bounds, suspects }
import ./taste { Hearts, Taste }
import ./visit { Visit }
import ./visitor { Reaction }
import ./workshops { Workshop }
import ./worth { appraise }

data Habits { opens_with_showpiece: Bool = true, listens: Bool = true, reinvests: Bool = true }

fn likely_profit(visit: Visit, earlier: [Reaction], entry: Entry, hearts: Hearts) -> Int {
  purse = purse_bounds(visit.visitor.calling, visit.notes())
  min(appraise(earlier, entry.carpet, hearts).worth(), middle(purse)) - entry.cost
}

// How far this carpet would beat the best on the floor, summed over the tastes.
fn promise(game: Game, entry: Entry, tastes: [Taste]) -> Int {
  shown = game.visit.shown
  var to_beat = 0
  for position, seen in shown {
    on_floor = game.books.in_stock(seen.carpet.serial) else panic("it isn't in stock")
    to_beat = max(to_beat, likely_profit(game.visit, shown[..position], on_floor, seen.hearts))
  }

  gains = List.filled_by(5, hearts => likely_profit(game.visit, shown, entry, hearts) - to_beat)
  tastes.sum(taste => max(0, gains[taste.hearts_for(entry.carpet.design)]))
}

fn middle(bounds: Bounds) -> Int { (bounds.least + bounds.most) / 2 }

fn show_carpets(edit game: Game, habits: Habits) {
  stock = game.books.stock()
  opener = (if habits.opens_with_showpiece { stock.first() } else { stock.last() }) else return
  game.play(:unroll(opener.carpet.serial))

  while game.visit.cups_left() > 0 {
    tastes = suspects(if habits.listens { game.visit.shown[..] } else { [] })
    rolled = game.books.stock().filter(entry => not game.visit.has_seen(entry.carpet.serial))
    best = rolled.max_by(entry => promise(game, entry, tastes)) else return
    game.play(:unroll(best.carpet.serial))
  }
}

// Tries the middle of the notebook's range twice, and then a price that's safe.
fn haggle(edit game: Game) {
  while game.visit.is_open() {
    visit = copy game.visit
    var best = (0, 0, 0)
    for position, seen in visit.shown {
      // The opener stays, unless the visitor adores it.
      if position == 0 and seen.hearts < 3 { continue }
      bounds = price_bounds(visit.visitor.calling, visit.notes(), visit.appraisal(position).worth())
      price = if visit.refusals.size < 2 { middle(bounds) } else { bounds.least }
      cost = game.books.in_stock(seen.carpet.serial)?.cost else panic("it isn't in stock")
      best = max(best, (price - cost, seen.carpet.serial, price))
    }

    game.play(if best.0 > 0 { :ask(best.1, best.2) } else { :say_goodbye })
  }
}

fn restock(edit game: Game, habits: Habits) {
  if habits.reinvests and game.week < 8 {
    if game.premises.next() is some((_, lease)) and game.books.cash > lease * 3 / 2 {
      game.play(:move_premises)
    }

    workshop = if game.premises is :stall | :shop { Workshop.family } else { Workshop.atelier }
    if game.partners[Int(workshop)].next_loom_cost() is some(cost) and game.books.cash > cost * 3 {
      game.play(:add_loom(workshop))
    }
  }

  ideal_tag = game.premises.callings()[1].least_budget
  offers = game.partners.flat_map(partner => partner.offers.map(offer => (partner.workshop, offer)))
  for (workshop, offer) in offers.sorted_by(pair => (pair.1.tag - ideal_tag).abs())[..5] {
    if not game.has_room() and game.books.stock().last() is some(cheapest) {
      if cheapest.carpet.tag * 3 < offer.tag { game.play(:sell_to_dealer(cheapest.carpet.serial)) }
    }

    game.play(:buy(workshop, offer.serial))
  }
}

fn play_season(seed: u32, habits: Habits) -> Game {
  var game = Game(seed)
  while game.stage != :season_over {
    show_carpets(edit game, habits)
    haggle(edit game)
    game.play(:carry_on)
    if game.stage == :workshops {
      restock(edit game, habits)
      game.play(:open_shop)
    }
  }

  game
}

fn mean_fortune(habits: Habits) -> Int {
  seasons = 24
  List.filled_by(seasons, seed => play_season(u32(seed), habits).books.fortune()).sum() / seasons
}

test "a shopkeeper who drops any one good habit ends up clearly poorer" {
  set_time_limit(120s)
  best = mean_fortune(Habits {})
  expect best > 4 * books.capital
  expect mean_fortune(Habits { opens_with_showpiece: false }) < best * 95 / 100
  expect mean_fortune(Habits { listens: false }) < best * 95 / 100
  expect mean_fortune(Habits { reinvests: false }) < best * 95 / 100
}

test "a showpiece can earn more than it cost without ever being sold" {
  final = play_season(0, Habits {}).books
  expect final.stock().any(entry => final.earned_by_showing(entry.carpet.serial) > entry.cost)
}

test "a season that's been played reads back from its saved form" {
  game = play_season(1, Habits {})
  expect json.try_decode<Game>(json.encode(game)) == game
}
