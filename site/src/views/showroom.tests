import test_tabs { css }
import ../art/chart { chart_of }
import ../fixture { ask, open_shop, see_out, unroll }
import ../rules/carpet { Carpet, Design }
import ../rules/game { arranged }
import ../rules/samples { fine_mat, garden_rug, kaveh, parvin, rustic_mat, silk_mat, silk_rug }
import ../rules/seasons { garden_season, known_season }

with test_tabs

test "the rack lists the stock from the dearest down" {
  tab = open_shop()
  expect tab.texts(css(".rack .tag")) == ["700", "260", "150", "100", "80", "70", "40"]
  expect tab.texts(css(".rack li:nth-child(2) .feature"))
    == ["Red", "Indigo", "Garden", "Rug", "Sturdy"]
}

test "an unrolled carpet lies on the floor, and the visitor reacts to it" {
  tab = open_shop()
  unroll(tab, ["Showpiece"])
  expect tab.texts(css(".bubble p"))
    == ["No, nothing here for me. I don't care for red. That tag is more than I carry."]
  expect tab.attribute(css(".portrait"), "data-mood") == "bored"
  unroll(tab, ["Dream"])
  expect tab.texts(css(".bubble p"))
    == ["Where has this been all my life? I've always wanted indigo. I could manage that tag."]
  expect tab.count(css(".bubble .lit")) == 4
  expect tab.attribute(css(".on-top .pile"), "data-serial") == "2"
  expect tab.attribute(css(".beneath .pile"), "data-serial") == "1"
}

test "each carpet takes a cup, until the tea runs out" {
  tab = open_shop()
  tab.double_click("Unroll Showpiece")
  expect tab.count(css(".glass.full")) == 5 + 1  // The visitor holds one too.
  unroll(tab, ["Dream", "Middling", "Nice", "Plum"])
  expect tab.is_visible("1 cup of tea left") and tab.is_enabled("Unroll Doormat")
  unroll(tab, ["Green"])
  expect tab.is_disabled("Unroll Doormat")
}

test "a shop with nothing to show can still see its visitor out" {
  tab = open_shop(arranged(parvin, []))
  tab.click("Apologize, since you have nothing to show")
  expect tab.is_visible("Parvin left empty-handed") and tab.is_focused("Next visitor")
}

test "a rack that's been sold out says so, in the showroom and at the weekend" {
  tab = open_shop(arranged(kaveh, [fine_mat], cost_percent: 60))
  unroll(tab, ["Fine Mat"])
  ask(tab, 217)
  expect tab.texts(css(".rack p"))
    == ["The rack is bare. The workshops can fill it at the end of the week."]
  for _ in 0..2 {
    for button in ["Next visitor", "Apologize, since you have nothing to show"] {
      tab.click(button)
    }
  }

  tab.click("Visit the workshops")
  expect tab.texts(css(".stockroom :is(.muted, p)"))
    == ["0 of 14", "It's bare. Buy something to show next week."]
}

const greeting_on_return = "Here I am again. What have you found for me?"

test "a guest promises to come back, and greets you as someone who has" {
  tab = open_shop(garden_season())
  for button in ["Unroll Fine Mat", "Invite back"] { tab.click(button) }
  expect tab.texts(css(".bubble p"))
    == ["Something woven just for me? Then I'll be here first thing next week."]
  tab.click("Next visitor")
  for _ in 0..2 { see_out(tab) }
  tab.click("Open for week 2")
  expect tab.texts(css(".calendar, .speaker, .bubble p"))
    == ["Week 2 of 10 · Visitor 1 of 3", "Kaveh the doctor", greeting_on_return]
}

test "a regular comes fourth, with the same greeting as a guest" {
  tab = open_shop(garden_season())
  unroll(tab, ["Fine Mat"])
  ask(tab, 217)
  tab.click("Next visitor")
  for _ in 0..2 { see_out(tab) }
  for button in ["Write to Kaveh", "Open for week 2"] { tab.click(button) }
  for _ in 0..3 { see_out(tab) }
  expect tab.texts(css(".calendar, .speaker, .bubble p"))
    == ["Week 2 of 10 · Visitor 4 of 4", "Kaveh the doctor", greeting_on_return]
}

test "the loupe shows the carpet that's on top, and takes no tea" {
  tab = open_shop()
  unroll(tab, ["Nice", "Dream"])
  tab.click("Look closely at Dream")
  expect tab.attribute(css(".loupe .pile"), "data-serial") == "2"
  expect tab.has_text(css(".provenance"), "No. 2 · 140 × 215 cm · 14 knots to the cm²")
  tab.click("Close")
  expect tab.is_visible("4 cups of tea left")
}

test "a click on a standing roll unrolls that carpet" {
  tab = open_shop()
  tab.click(css(`.standing:has([data-serial="4"])`))
  expect tab.texts(css(".counter h2")) == ["Nice"] and tab.count(css(".standing")) == 0
}

test "a carpet is drawn in its own dyes, knot for knot" {
  tab = open_shop()
  unroll(tab, ["Dream"])
  dream = known_season().books.entries.get(2)?.carpet else panic("it isn't in stock")
  (red, indigo) = (`.on-top path[stroke="#a8282a"]`, `.on-top path[stroke="#24407f"]`)
  expect tab.attribute(css(red), "d") == chart_of(dream).path(:field)
  expect tab.attribute(css(indigo), "d") == chart_of(dream).path(:border)
}

test "the visitor's face follows their hearts" {
  tab = open_shop()
  for (name, mood) in [("Middling", "curious"), ("Nice", "pleased"), ("Dream", "delighted")] {
    unroll(tab, [name])
    expect tab.attribute(css(".portrait"), "data-mood") == mood
  }
}

test "on a phone the carpets on the floor go to the end of the rack, and elsewhere they stay put" {
  is_phone = each(true, false)
  tab = open_shop()
  if is_phone { tab.resize(390, 844) } else { tab.resize(1366, 768) }

  // The next carpet slides under the finger, and mustn't be unrolled too.
  tab.double_click("Unroll Showpiece")
  unroll(tab, ["Middling"])
  expect tab.is_visible("4 cups of tea left")

  names = tab.texts(css(".rack .name"))
  boxes = tab.bounding_boxes(css(".rack li"))
  in_view = List.filled_by(7, place => place).sorted_by(place => boxes[place].x + boxes[place].y)
  expect in_view.map(place => names[place])
    == if is_phone {
      ["Dream", "Nice", "Plum", "Green", "Doormat", "Showpiece", "Middling"]
    } else {
      ["Showpiece", "Dream", "Middling", "Nice", "Plum", "Green", "Doormat"]
    }

  if is_phone { expect 0.0 < boxes[1].x < 40.0 }
}

test "a dream is praised even once every love has been, and a lesser carpet gets its complaint" {
  (fifth, hearts, said) = each(
    (silk_mat.design, 4, "That's the one I've dreamed of! I've always wanted a silk weave."),
    (
      Design { ..silk_mat.design, weave: :sturdy },
      3,
      "Oh, how lovely! I wasn't after a sturdy weave.",
    ),
  )
  last = Carpet { ..silk_mat, name: "Fifth", design: fifth }
  tab = open_shop(arranged(kaveh, [silk_rug, garden_rug, fine_mat, rustic_mat, last]))
  for (name, loved) in [
    ("Silk Rug", "silk"), ("Garden Rug", "garden"), ("Fine Mat", "mat"), ("Rustic Mat", "ivory"),
  ] {
    unroll(tab, [name])
    speech = tab.texts(css(".bubble p"))[0]
    expect speech.contains(loved)
      and (speech.contains("do love") or speech.contains("always wanted"))
  }

  unroll(tab, ["Fifth"])
  expect tab.count(css(".bubble .lit")) == hearts and tab.texts(css(".bubble p")) == [said]
}
