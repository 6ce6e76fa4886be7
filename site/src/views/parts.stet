// Small pieces that several screens share.
import ../art/colors { shades_of }
import ../art/picture { Picture }
import ../deduced
import ../rules/carpet { Carpet, Design }
import ../rules/notebook { Verdict, hearts_bounds }
import ../rules/taste { Feature, Hearts, features_of }
import ../state
import ../words
import ./loupe { LoupeButton }

pub view HeartRow(hearts: Hearts) {
  <span class="hearts" role="img" aria-label="{hearts} of 4 hearts">
    for place in 0..4 {
      <svg viewBox="-11 -10 22 20" class.lit={place < hearts}>
        <path d="M0 9C-16-2-7-14 0-5C7-14 16-2 0 9z"/>
      </svg>
    }
  </span>
}

pub view FeatureChip(feature: Feature, verdict: Verdict = :possible) {
  <span class="feature" class.loved={verdict == :loved} class.ruled-out={verdict == :ruled_out}>
    if feature is :dye(dye) { <i style.background-color={shades_of(dye).plain}></i> }
    {feature.label()}
  </span>
}

// How someone who's coming back might take to a design.
pub view GuestForecast(guest: deduced.Expected, design: Design) {
  live hearts = hearts_bounds(guest.suspects, design)

  <span class="guest-forecast">"♥ {words.span(@hearts)} from {guest.name}"</span>
}

// A carpet hung up with its particulars. The children go underneath.
pub view CarpetCard(carpet: Carpet, children: view(), is_wide: Bool = false) {
  <article class="carpet-card" class.sideways={is_wide} class.masterpiece={carpet.is_masterpiece}>
    <span class="tag">{carpet.tag.with_commas()}</span>
    <LoupeButton carpet={carpet} class="plain hanging"><Picture carpet={carpet}/></LoupeButton>
    <h3>{carpet.name}</h3>
    <p class="particulars">
      if carpet.is_masterpiece { <b>"Masterpiece"</b> }
      for place, feature in features_of(carpet.design) key place {
        <FeatureChip feature={feature}/>
      }
      for guest in deduced.expected { <GuestForecast guest={guest} design={carpet.design}/> }
    </p>
    children()
  </article>
}

// Pays for a loom or a lease. It then offers the next one, so a double click mustn't buy both.
pub view InvestButton(cost: Int, children: view(), on.invest, ...button) {
  action invest() {
    skip if running

    on.invest()
    await sleep(500ms)
  }

  <button disabled={cost > state.books.cash} on.click={invest()} ...>children()</button>
}
