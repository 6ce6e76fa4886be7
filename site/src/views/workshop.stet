// One workshop: its carpets for sale, and the loom that the player could pay for.
import ../art/looms { LoomRow }
import ../rules/carpet { Carpet }
import ../rules/workshops { Looms, Partner, Workshop, cost_percent }
import ../state
import ./commission { CommissionDialog }
import ./parts { CarpetCard, InvestButton }

pub view WorkshopPanel(partner: Partner) {
  var is_designing = false
  live patterns = partner.workshop.patterns().map(pattern => pattern.label).join(" and ")
  live weaves = partner.workshop.ready_made_weaves(partner.looms)
    .map(weave => weave.label.lower_ascii())
    .join(", ")

  <section
    class="workshop panel"
    aria-label={partner.workshop.label}
    data-workshop={partner.workshop.name}
  >
    <div class="about">
      <header>
        <h2>{partner.workshop.label}</h2>
        <LoomRow workshop={partner.workshop} looms={partner.looms}/>
      </header>
      <p class="terms">
        "{@patterns}. Ready-made weaves: {@weaves}. A commission can have any weave."
      </p>
      <p class="terms">"You pay {cost_percent(partner.looms)}% of the tag."</p>
      <button class="small order" disabled={partner.has_commission} on.click={@is_designing = true}>
        if partner.has_commission { "Commission delivered" } else { "Design your own…" }
      </button>
      if @is_designing {
        <CommissionDialog partner={partner} on.close={@is_designing = false}/>
      }
    </div>
    <ul>
      for offer in partner.offers key offer.serial {
        <li>
          <CarpetCard carpet={offer} is_wide={true}>
            <BuyButton partner={partner} offer={offer}/>
          </CarpetCard>
        </li>
      }
      if partner.next_loom_cost() is some(cost) {
        <li class="vacant">
          <p class="terms">{loom_promise(partner.workshop, partner.looms + 1)}</p>
          <InvestButton
            class="small fund"
            cost={cost}
            on.invest={state.play(:add_loom(partner.workshop))}
          >
            "Fund a loom for {cost}"
          </InvestButton>
        </li>
      }
    </ul>
  </section>
}

fn loom_promise(workshop: Workshop, looms: Looms) -> Text {
  promise = "Another loom would add a carpet here each week, and you'd pay {cost_percent(looms)}% of the tag."
  if looms < 3 { return promise }
  match workshop {
    :camp => "{promise} Ready-made carpets would come in the fine weave too."
    :family => "{promise} Ready-made carpets would come in silk too."
    :atelier => "{promise} One ready-made carpet a week would be a masterpiece."
  }
}

// A carpet that's been bought keeps its place, so that a second click can't buy its neighbor.
view BuyButton(partner: Partner, offer: Carpet) {
  live cost = partner.cost_of(offer)

  if state.books.entries.get(offer.serial) is some(entry) {
    <span class="bought gain">"Bought for {entry.cost.with_commas()}"</span>
  } else {
    <button
      class="small buy"
      aria-label="Buy {offer.name} for {@cost.with_commas()}"
      disabled={@cost > state.books.cash or not state.season.has_room()}
      on.click={state.play(:buy(partner.workshop, offer.serial))}
    >
      "Buy for {@cost.with_commas()}"
    </button>
  }
}
