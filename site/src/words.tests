import ./rules/carpet { Carpet }
import ./rules/samples { parvin }

test "a visitor's words say what their reaction means" (
  visitor: Visitor,
  carpet: Carpet,
  position: u8,
  spent: u8,
) {
  reaction = visitor.react_to(carpet, [], Int(spent))
  text = reaction_text(visitor, reaction, position)
  feature = reaction.remark.feature
  expect text.contains(phrase(feature))
  expect (text.contains("do love") or text.contains("always wanted"))
    == visitor.taste.loves(feature)
  expect text.contains("more than I carry") == (carpet.tag > visitor.budget - Int(spent))
}

test "a visitor never says that they can pay a tag that they can't" (
  visitor: Visitor,
  carpet: Carpet,
  spent: u8,
) {
  text = reaction_text(visitor, visitor.react_to(carpet, [], Int(spent)), 0)
  expect text.contains("could manage")
    == (visitor.calling.least_budget < Int(spent) + carpet.tag <= visitor.budget)
}

test "a refusal's words give its true reason" {
  said = [301, 111, 112].map(price => {
    objection = parvin.objection_to(100, price, 0) else panic("{price} was accepted")
    refusal_text(Refusal { serial: 1, worth: 100, price, objection })
  })

  expect said == [
    "301? I simply don't have that much.",
    "111? I have it, but that's a little high. You're close.",
    "112? I have it, but that's far too much for this one.",
  ]
}

test "a feature is spoken of by the name that the notebook gives it" (feature: Feature) {
  expect phrase(feature).contains(feature.label().lower_ascii().first_bytes(5))
}

test "a season's visitors all have different names" (first: u32) {
  visitors = List.filled_by(30, arrival => Visitor { ..parvin, person: Int(first) + arrival })
  expect Set.of(visitors.map(visitor => title_of(visitor))).size == 30
}

test "the title rises with the fortune" {
  titles = [
    "A Pourer of Tea",
    "An Honest Stallholder",
    "A Shrewd Shopkeeper",
    "A Merchant of Note",
    "Master of the Bazaar",
    "A Legend of the Silk Road",
  ]
  for place, start in [2000, 4000, 7000, 10_000, 14_000] {
    expect (rank_for(start - 1), rank_for(start)) == (titles[place], titles[place + 1])
  }
}
