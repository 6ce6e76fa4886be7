// What visitors are called, and how they put things.
import ./rules/books { Entry }
import ./rules/carpet { Design }
import ./rules/notebook { Bounds }
import ./rules/regulars { Hindrance }
import ./rules/taste { Feature, Hearts, Remark }
import ./rules/visit { Deal, Outcome, Visit }
import ./rules/visitor { Objection, Reaction, Refusal, Visitor }

// Women and men alternate. There are more than a season has visitors, so no name comes up twice.
const names: List<Text> = [
  "Parvin", "Idris", "Leyla", "Tomas", "Noor", "Bahram", "Zehra", "Yusuf", "Mirela", "Kaveh",
  "Amina", "Orhan", "Sabine", "Davit", "Farida", "Emeka", "Shirin", "Rafael", "Nino", "Samir",
  "Thea", "Jahan", "Maryam", "Anton", "Gulnara", "Tariq", "Esther", "Levon", "Dilara", "Hamid",
  "Roxana", "Milos",
]

pub fn name_of(visitor: Visitor) -> Str { names[visitor.person % names.size] }

pub fn title_of(visitor: Visitor) -> Text { "{name_of(visitor)} the {visitor.calling.label}" }

const greetings: List<Text> = [
  "I'm only looking. But since you've poured…",
  "My floor is bare, and my mother visits on Friday.",
  "I'll know it when I see it. Show me something.",
  "They say that you have an eye. Let's see.",
  "I have until the tea runs out. Surprise me.",
  "I came in to get out of the sun. Are those for sale?",
  "We've just moved, and the whole house echoes.",
]

pub fn greeting(visit: Visit) -> Str {
  if visit.is_returning() { return "Here I am again. What have you found for me?" }
  greetings[visit.visitor.person % greetings.size]
}

table exclamations(hearts: Hearts) -> List<Text> {
  0 => ["No, nothing here for me.", "Oh dear, no.", "Not one thing about it."]
  1 => ["Hm.", "Well, it has something.", "Not quite."]
  2 => ["Now that's rather nice.", "Oh, I like this.", "You're getting warm."]
  3 => ["Oh, how lovely!", "That's very nearly perfect!", "Now we're talking!"]
  4 => ["That's the one I've dreamed of!", "Where has this been all my life?", "It's perfect!"]
}

// A feature as it's named in the middle of a sentence.
table phrase(feature: Feature) -> Text {
  :dye(dye)            => dye.label.lower_ascii()
  :pattern(:stripes)   => "a striped pattern"
  :pattern(:octagons)  => "a pattern of octagons"
  :pattern(:garden)    => "a garden pattern"
  :pattern(:tree)      => "a tree of life"
  :pattern(:trellis)   => "a trellis"
  :pattern(:medallion) => "a medallion"
  :size(:mat)          => "a little mat"
  :size(:runner)       => "a long runner"
  :size(:rug)          => "a middle-sized rug"
  :size(:hall)         => "a grand carpet"
  :weave(weave)        => "a {weave.label.lower_ascii()} weave"
}

table remark_text(remark: Remark, is_even: Bool) -> Text {
  Remark { is_praise: true, feature }  | true  => "I do love {phrase(feature)}."
  Remark { is_praise: true, feature }  | false => "I've always wanted {phrase(feature)}."
  Remark { is_praise: false, feature } | true  => "I don't care for {phrase(feature)}."
  Remark { is_praise: false, feature } | false => "I wasn't after {phrase(feature)}."
}

// A tag goes without comment if anyone of that calling could pay it, after what they've spent.
fn tag_text(visitor: Visitor, reaction: Reaction) -> Str {
  if not reaction.can_afford_tag { return " That tag is more than I carry." }
  if reaction.carpet.tag > visitor.calling.least_budget - reaction.spent {
    " I could manage that tag."
  } else {
    ""
  }
}

pub fn reaction_text(visitor: Visitor, reaction: Reaction, position: Size) -> Text {
  turn = visitor.person + position
  choices = exclamations(reaction.hearts)
  "{choices[turn % choices.size]} {remark_text(reaction.remark, turn % 2 == 0)}{tag_text(visitor, reaction)}"
}

table objection_text(objection: Objection) -> Str {
  :beyond_purse  => "I simply don't have that much."
  :a_little_high => "I have it, but that's a little high. You're close."
  :far_too_high  => "I have it, but that's far too much for this one."
}

pub fn refusal_text(refusal: Refusal) -> Text {
  "{refusal.price.with_commas()}? {objection_text(refusal.objection)}"
}

const thanks: List<Text> = [
  "Roll it up before I change my mind.",
  "I know just where it will go.",
  "My cat will be delighted.",
  "And your tea is excellent.",
  "Don't tell anyone what I paid.",
]

const tipping_thanks: List<Text> = [
  "And here's a little extra, with my thanks.",
  "And this is for you. You've made my day.",
  "And something for your trouble, my friend.",
  "And take this too, for your wonderful eye.",
]

fn thanks_for(visitor: Visitor, deal: Deal) -> Text {
  choices = if deal.tip > 0 { tipping_thanks } else { thanks }
  choices[visitor.person % choices.size]
}

pub table parting_text(visitor: Visitor, outcome: Outcome) -> Text {
  _ | :sold(deal)   => "{deal.price.with_commas()}? Done! {thanks_for(visitor, deal)}"
  _ | :said_goodbye => "Thank you for the tea. Another time, perhaps."
  _ | :invited_back => "Something woven just for me? Then I'll be here first thing next week."
  _ | :walked_out   => "Three prices, and every one too high. Good day!"
}

pub fn tip_text(visit: Visit, deal: Deal) -> Text {
  ending = if visit.notes().is_spent_out { ", which was all that they had left" } else { "" }
  "{name_of(visit.visitor)} was delighted, and added a tip of {deal.tip.with_commas()}{ending}."
}

table reason_for(hindrance: Hindrance) -> Str {
  :no_sale        => "there was no sale"
  :too_few_hearts => "the carpet got fewer than two hearts"
  :too_dear       => "the price was above the carpet's worth at home"
  :spent_out      => "they have nothing left to spend"
  :last_week      => "the season is ending"
}

pub fn in_book_text(visit: Visit) -> Text {
  verb = if visit.is_by_regular() { "stays in" } else { "joins" }
  "{name_of(visit.visitor)} {verb} your customer book, pleased and with money left."
}

pub fn out_of_book_text(visit: Visit, hindrance: Hindrance) -> Text {
  verb = if visit.is_by_regular() { "leaves" } else { "won't join" }
  "{name_of(visit.visitor)} {verb} your customer book, since {reason_for(hindrance)}."
}

pub fn describe(design: Design) -> Text {
  "{design.field.label} and {design.border.label}, {design.pattern.label}, {design.size.label}, {design.weave.label}".lower_ascii()
}

pub fn span(range: Bounds) -> Text {
  Bounds { least, most } = range
  if least == most { least.with_commas() } else { "{least.with_commas()}–{most.with_commas()}" }
}

pub fn signed(number: Int) -> Text {
  if number < 0 { "−{number.abs().with_commas()}" } else { "+{number.with_commas()}" }
}

pub fn outcome_of(profit: Int) -> Text {
  if profit == 0 { return "break even" }
  if profit > 0 { "gain {profit.with_commas()}" } else { "lose {profit.abs().with_commas()}" }
}

pub fn fate_of(entry: Entry) -> Text {
  sale = entry.sale else return "On the rack"
  match sale.buyer {
    :visitor(visitor) => "{title_of(visitor)}, week {sale.week}"
    :dealer => "The dealer, week {sale.week}"
  }
}

pub table rank_for(fortune: Int) -> Str {
  ..=1999         => "A Pourer of Tea"
  2000..=3999     => "An Honest Stallholder"
  4000..=6999     => "A Shrewd Shopkeeper"
  7000..=9999     => "A Merchant of Note"
  10_000..=13_999 => "Master of the Bazaar"
  else            => "A Legend of the Silk Road"
}
