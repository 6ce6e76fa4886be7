import ./rules/carpet { Carpet }
import ./rules/samples { teacher }

test "a visitor's words say what their reaction means" (
  visitor: Visitor,
  carpet: Carpet,
  position: u8,
) {
  reaction = visitor.react_to(carpet, [])
  text = reaction_text(visitor, reaction, position)
  feature = reaction.remark.feature
  expect text.contains(phrase(feature))
  expect (text.contains("do love") or text.contains("always wanted"))
    == visitor.taste.loves(feature)
  expect text.contains("more than I carry") == (carpet.tag > visitor.budget)
}

test "a feature is spoken of by the name that the notebook gives it" (feature: Feature) {
  expect phrase(feature).contains(feature.label().lower_ascii().first_bytes(5))
}

test "a season's visitors all have different names" (first: u32) {
  visitors = List.filled_by(30, arrival => Visitor { ..teacher, person: Int(first) + arrival })
  expect Set.of(visitors.map(visitor => title_of(visitor))).size == 30
}

test "the title rises with the fortune" {
  expect [1999, 2000, 6999, 7000, 9500].map(fortune => "{rank_for(fortune)}") == [
    "A Pourer of Tea",
    "An Honest Stallholder",
    "A Merchant of Note",
    "Master of the Bazaar",
    "A Legend of the Silk Road",
  ]
}
