// The rules, as a player needs them. The figures come from the rules' own tables.
import widgets/dialog
import ../rules/game { season_weeks, visitors_a_week }
import ../rules/regulars { hearts_to_please }
import ../rules/tips { hearts_to_delight }
import ../rules/visit { patience }
import ../rules/visitor { most_generosity }
import ../rules/worth { coarser_percent, finer_percent, sameness_percent }
import ../rules/worth { most_anchor_percent, most_spoil_percent, percent_of_tag }
import ../state
import ./parts { HeartRow }
import ./shop_dialog { ShopDialog }

pub view HelpDialog(on.close) {
  action start_over() {
    skip if running

    seen = copy state.season
    if await dialog.confirm(
      "Give up this season?",
      detail: "Your stock and your ledger will be lost.",
      accept: "Give it up",
      is_destructive: true,
    ) {
      state.start_new_season(seen)
      await on.close()
    }
  }

  <ShopDialog heading="How to play" class="help" aria-label="How to play" on.close={on.close()}>
    <p>
      "You have {season_weeks} weeks, with {visitors_a_week} visitors in each and any regular that you write to, to build the largest fortune that you can. "
      "That's your cash, and your stock at what it cost."
    </p>
    <h3>"Learn what they love"</h3>
    <p>
      "Everyone loves one color, one pattern, one size and one kind of knot. A carpet gets a heart for each that it has, "
      "and the color can be in its field or its border. Nobody lies, and your notebook does the deducing. "
      "The hearts settle how much of its tag a carpet seems worth."
    </p>
    <ul class="scale">
      for hearts in 0..=4 {
        <li><HeartRow hearts={hearts}/><b>"{percent_of_tag(hearts)}%"</b></li>
      }
    </ul>
    <OrderRules/>
    <h3>"Name your price"</h3>
    <p>
      "Someone will pay within {most_generosity - 100}% of what a carpet seems worth, but never more than they carry. "
      "You can go back to any carpet on the floor, and you get {patience} tries in all. "
      "Under each carpet there is its profit or loss at the highest price that's sure to be paid."
    </p>
    <RegularsRules/>
    <h3>"Earn a tip"</h3>
    <p class="tipping">
      "A buyer is delighted if the sale pleases and the carpet got {hearts_to_delight} hearts or more, in any week. "
      "They add a tip of a tenth of the price, dropping any fraction, and it goes straight into your cash. "
      "It comes out of their purse, so someone who's short tips only what's left, and then has nothing to come back with. "
      "Profits and credits go by the price alone, and the dealer never tips."
    </p>
    <h3>"Grow the shop"</h3>
    <p>
      "Between weeks, buy carpets, fund looms for better terms, and move to where the purses are deeper. "
      "Once a week you can invite a visitor back, in place of one of next week's strangers, and have their dream woven meanwhile."
    </p>
    <p>
      "Each workshop takes one commission a week, in either of its two patterns and in any weave, however few looms it has. "
      "Only its ready-made carpets are limited to certain weaves."
    </p>
    <footer><button class="small" on.click={start_over()}>"Start a new season…"</button></footer>
  </ShopDialog>
}

view OrderRules() {
  <h3>"Mind the order"</h3>
  <p>"A carpet's worth is settled as it's unrolled, by the ones that came before it."</p>
  <ul class="order">
    <li>
      <b>"A dearer piece makes it feel gentle. "</b>
      "One with twice the tag adds {most_anchor_percent(0)}% if it was shown first, {most_anchor_percent(1)}% if second, and less after that. "
      "Only the strongest counts."
    </li>
    <li>
      <b>"A dearer piece that they love spoils it. "</b>
      "If that got two hearts or more, and this one gets no more, it takes off up to "
      "{most_spoil_percent(2)}%, {most_spoil_percent(3)}% or {most_spoil_percent(4)}%, for its two, three or four hearts. "
      "That undoes its gentleness, but its knots still count. Only the strongest spoils."
    </li>
    <li>
      <b>"The carpet just before sets off its knots. "</b>
      "Each grade finer adds {finer_percent}%, each grade coarser takes off {coarser_percent}%, and the same knots take off {sameness_percent}%."
    </li>
  </ul>
}

view RegularsRules() {
  <h3>"Win regulars"</h3>
  <ul class="winning">
    <li>
      <b>"Please a buyer. "</b>
      "A carpet's worth at home is its tag adjusted for taste, with no help or harm from earlier carpets. "
      "A sale pleases if the carpet got {hearts_to_please} hearts or more, and the price is at most that worth. "
      "A pleased buyer with money left joins your customer book, except in week {season_weeks}."
    </li>
    <li>
      <b>"Write to one each weekend. "</b>
      "It's free, and you can change your mind until the shop opens. "
      "They come after the usual {visitors_a_week}, and can't be invited back. The others wait, all season if need be."
    </li>
    <li>
      <b>"Their purse is never refilled. "</b>
      "They bring what's left of it and the same taste, and you keep your notes. "
      "They stay in the book only by another pleasing sale that leaves them money. Otherwise they're gone for good."
    </li>
  </ul>
}
