// The dialog in which the player designs a carpet for a workshop to weave.
import ../art/picture { Picture }
import ../deduced
import ../rules/carpet { CarpetSize, Design, Dye, Weave }
import ../rules/notebook { home_worth_bounds, verdict_on }
import ../rules/taste { Feature, Taste }
import ../rules/workshops { Partner }
import ../state
import ../words
import ./parts { FeatureChip, GuestForecast }
import ./shop_dialog { ShopDialog }

pub view CommissionDialog(partner: Partner, on.close) {
  var design = Design {
    field: :madder,
    border: :indigo,
    pattern: partner.workshop.patterns()[0],
    size: :rug,
    weave: partner.workshop.ready_made_weaves(partner.looms)[0],
  }

  live cartoon = state.season.cartoon(@design)
  live cost = partner.commission_cost(@design)

  fn order() {
    state.play(:commission(partner.workshop, @design))
    on.close()
  }

  <ShopDialog
    heading="A commission for {partner.workshop.label}"
    class="commission"
    aria-label="Commission a carpet"
    has_close_button={false}
    on.close={on.close()}
  >
    <div class="drawing-board">
      <div class="cartoon">
        <Picture carpet={@cartoon}/>
        <p><i>{@cartoon.name}</i>" " <span class="tag">{@cartoon.tag.with_commas()}</span></p>
        for guest in deduced.expected {
          at_home = home_worth_bounds(guest.suspects, @design, @cartoon.tag)
          <p class="outlook">
            <GuestForecast guest={guest} design={@design}/>
            <span class="at-home">"Worth {words.span(at_home)} at home"</span>
          </p>
        }
      </div>
      <DesignChoices partner={partner} design={edit @design}/>
    </div>
    <footer>
      if obstacle(partner, @cost) is some(reason) { <span class="obstacle loss">{reason}</span> }
      <button on.click={on.close()}>"Cancel"</button>
      <button class="primary" disabled={obstacle(partner, @cost) is not none} on.click={order()}>
        "Order it for {@cost.with_commas()}"
      </button>
    </footer>
  </ShopDialog>
}

fn obstacle(partner: Partner, cost: Int) -> Text? {
  // Another tab can place it while this dialog is open.
  if partner.has_commission { return "They've woven your commission for this week." }
  if not state.season.has_room() { return "Your rack is full." }
  if cost > state.books.cash {
    "You have only {state.books.cash.with_commas()} dinars."
  } else {
    none
  }
}

view DesignChoices(partner: Partner, edit design: Design) {
  live dyes = Dye.all.map(it => Feature.dye(it))
  live patterns = partner.workshop.patterns()

  // Whose notes mark the options. Another tab can change who's coming.
  var chosen_person: Int? = none
  live marked = deduced.expected.first_where(guest => guest.person == @chosen_person)
    else deduced.expected.first()
  live tastes = @marked?.suspects

  // The two dyes have to differ, so choosing the other one's dye swaps them.
  fn dye_field(dye: Dye) {
    if dye == @design.border { @design.border = @design.field }
    @design.field = dye
  }

  fn dye_border(dye: Dye) {
    if dye == @design.field { @design.field = @design.border }
    @design.border = dye
  }

  <div class="choices">
    if deduced.expected.size > 1 {
      <div class="segmented" role="group" aria-label="Whose notes mark the choices">
        for guest in deduced.expected {
          <button
            class="small"
            aria-pressed={guest.person == @marked?.person}
            on.click={@chosen_person = guest.person}
          >
            "Notes on {guest.name}"
          </button>
        }
      </div>
    }
    <Choice
      label="Field"
      options={@dyes}
      chosen={:dye(@design.field)}
      tastes={@tastes}
      on.choose={dye_field(Dye.all[value])}
    />
    <Choice
      label="Border"
      options={@dyes}
      chosen={:dye(@design.border)}
      tastes={@tastes}
      on.choose={dye_border(Dye.all[value])}
    />
    <Choice
      label="Pattern"
      options={@patterns.map(it => Feature.pattern(it))}
      chosen={:pattern(@design.pattern)}
      tastes={@tastes}
      on.choose={@design.pattern = @patterns[value]}
    />
    <Choice
      label="Size"
      options={CarpetSize.all.map(it => Feature.size(it))}
      chosen={:size(@design.size)}
      tastes={@tastes}
      on.choose={@design.size = CarpetSize.all[value]}
    />
    <Choice
      label="Knots"
      options={Weave.all.map(it => Feature.weave(it))}
      chosen={:weave(@design.weave)}
      tastes={@tastes}
      on.choose={@design.weave = Weave.all[value]}
    />
    if @marked is some(guest) {
      <p class="muted marks">
        "The marks are from your notes on {guest.name}. You can still choose anything."
      </p>
    }
  </div>
}

// `on.choose` gives the position of the option that was picked.
view Choice(
  label: Str,
  options: List<Feature>,
  chosen: Feature,
  tastes: List<Taste>?,
  on.choose: Size,
) {
  <div class="choice" role="group" aria-label={label}>
    <span>{label}</span>
    <div>
      for place, option in options key place {
        <button
          class="small"
          aria-label="{label}: {option.label()}"
          aria-pressed={option == chosen}
          on.click={on.choose(place)}
        >
          <FeatureChip
            feature={option}
            verdict={tastes.map(it => verdict_on(it, option)) else :possible}
          />
        </button>
      }
    </div>
  </div>
}
