import ./samples { no_hearts, parvin, sample }

fn to_parvin(price: Price, credits: List<Credit> = []) -> Sale {
  Sale { week: 1, buyer: :visitor(parvin), price, credits }
}

test "purchases, sales and investments add up" {
  var books = Books()
  expect books.buy(sample(1, no_hearts, 100), 61) and books.buy(sample(2, no_hearts, 500), 333)
  expect books.invest(150)
  expect books.stock().map(entry => entry.carpet.serial) == [2, 1]
  books.sell(1, to_parvin(127))
  expect (books.cash, books.stock_at_cost(), books.fortune()) == (983, 333, 1316)
}

test "the last dinar can be spent, but no more" {
  var books = Books()
  expect not books.buy(sample(1, no_hearts, 100), 1401) and not books.invest(1401)
  expect books.buy(sample(1, no_hearts, 100), 1400) and books.cash == 0
}

test "a carpet can't be sold twice, or bought again" {
  var books = Books()
  expect books.buy(sample(1, no_hearts, 100), 60)
  books.sell(1, to_parvin(100))
  books.sell(1, to_parvin(200))
  expect not books.buy(sample(1, no_hearts, 100), 60)
  expect books.cash == 1440
}

test "a showpiece's credits add up across sales" {
  var books = Books()
  for serial in 1..=3 { expect books.buy(sample(serial, no_hearts, 100), 60) }
  showpiece = sample(1, no_hearts, 100)
  books.sell(2, to_parvin(100, [Credit { helper: showpiece, role: :anchor, dinars: 30 }]))
  books.sell(3, to_parvin(100, [Credit { helper: showpiece, role: :foil, dinars: 7 }]))
  expect [1, 2].map(serial => books.earned_by_showing(serial)) == [37, 0]
}
