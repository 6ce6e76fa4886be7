// The picture of the shop: the visitor, the tea, and the pile of carpets on the floor.
import icons { Icon }
import ../art/colors { color_of }
import ../art/picture { Pile }
import ../art/portrait { Mood, Portrait, TeaGlass }
import ../art/room { Room }
import ../rules/carpet { Carpet, CarpetSize }
import ../rules/taste { Hearts }
import ../rules/visit { Outcome, Visit }
import ../state
import ../words
import ./loupe { LoupeButton }
import ./parts { HeartRow }
import ./rolls { Rolls }

table mood_for(hearts: Hearts) -> Mood {
  0    => :bored
  1    => :curious
  2    => :pleased
  else => :delighted
}

// What the visitor is saying just now.
data Speech { text: Text, mood: Mood, hearts: Hearts? = none }

table parting_mood(outcome: Outcome) -> Mood {
  :sold(_)      => :delighted
  :said_goodbye => :waiting
  :invited_back => :pleased
  :walked_out   => :put_out
}

fn speech(visit: Visit, on_top: Size?) -> Speech {
  if visit.outcome is some(outcome) {
    return Speech { text: words.parting_text(visit.visitor, outcome), mood: parting_mood(outcome) }
  }

  position = on_top else return Speech { text: words.greeting(visit), mood: :waiting }
  seen = visit.shown[position]
  if visit.refusals.last_where(refusal => refusal.serial == seen.carpet.serial) is some(refusal) {
    return Speech { text: words.refusal_text(refusal), mood: :put_out, hearts: seen.hearts }
  }

  text = words.reaction_text(visit.visitor, seen, position)
  Speech { text, mood: mood_for(seen.hearts), hearts: seen.hearts }
}

// `on_top` is the position of the carpet that's being looked at.
pub view Scene(on_top: Size?, on.unroll: Int) {
  live visitor = state.visit.visitor
  live said = speech(state.visit, on_top)

  <div class="scene">
    <svg
      viewBox="0 0 720 420"
      role="img"
      aria-label="{words.title_of(@visitor)}, drinking tea in your shop"
    >
      <Room premises={state.season.premises}/>
      if state.visit.shown.is_empty() and state.visit.is_open() {
        <Rolls on.unroll={on.unroll(value)}/>
        <text class="hint" x="472" y="398">"Pick a carpet from the rack to unroll it"</text>
      }
      for position, seen in state.visit.shown key seen.carpet.serial {
        if position != on_top {
          <LaidCarpet carpet={seen.carpet} position={position} class="beneath"/>
        }
      }
      if on_top is some(position) and state.visit.shown.get(position) is some(seen) {
        <LaidCarpet
          key={seen.carpet.serial}
          carpet={seen.carpet}
          position={position}
          class="on-top"
        />
      }
      <g transform="translate(118 305) scale(1.12)">
        <g class="arriving" key={@visitor.person}>
          <Portrait person={@visitor.person} mood={@said.mood}/>
        </g>
      </g>
      if state.visit.deal() is not none { <Coins/> }
      <TeaTray cups={@visitor.cups} cups_left={state.visit.cups_left()}/>
    </svg>
    if on_top is some(position) and state.visit.shown.get(position) is some(seen) {
      <LoupeButton carpet={seen.carpet} class="icon small look">
        <Icon name={icons.zoom_in}/>
      </LoupeButton>
    }
    <div class="speech" role="status">
      <div class="bubble" key={@said.text}>
        <div class="speaker">
          <b>{words.title_of(@visitor)}</b>
          if @said.hearts is some(hearts) { <HeartRow hearts={hearts}/> }
        </div>
        <p>{@said.text}</p>
      </div>
    </div>
  </div>
}

// Small carpets are drawn larger than life, so that their knots can be seen.
table zoom_for(size: CarpetSize) -> F64 {
  :mat    => 2.0
  :runner => 1.6
  :rug    => 1.56
  :hall   => 1.3
}

const tilts = [-1.5, 2.0, -2.5, 1.0, -0.5, 2.5, -2.0]

view LaidCarpet(carpet: Carpet, position: Size, ...g) {
  live size = carpet.design.size
  live half_width = F64(@size.width_cm) / 2.0

  <g transform="translate(472 276) rotate({tilts[position]}) scale({zoom_for(@size)})" ...>
    <g class="cloth">
      <rect
        x={-F64(@size.length_cm) / 2.0}
        y={2.0 - @half_width}
        width={@size.length_cm + 1}
        height={@size.width_cm}
        opacity="0.4"
      />
      <g transform="rotate(-90)"><Pile carpet={carpet}/></g>
    </g>
    <g class="roll" style.--reach="{@size.length_cm / 2 + 7}px">
      <rect
        x="-9"
        y={-@half_width - 1.0}
        width="18"
        height={@size.width_cm + 2}
        rx="4"
        fill={color_of(:border_deep, carpet)}
      />
      <rect x="-5" y={-@half_width} width="5" height={@size.width_cm} fill="#fff" opacity="0.2"/>
    </g>
  </g>
}

// A scatter of coins, which fall onto the carpet that's been sold.
view Coins() {
  for coin in 0..14 {
    <g transform="translate(472 276) rotate({coin * 137}) translate({20.0 * F64(coin).sqrt()} 0) rotate({-coin * 137})">
      <g class="coin" style.animation-delay="{coin * 45}ms">
        <circle cx="1" cy="2" r="12" opacity="0.5"/>
        <circle r="11" fill="#f5cd62" stroke="#9a6a1c" stroke-width="2"/>
        <path d="M0-6l6 6-6 6-6-6z" fill="#c9952f"/>
      </g>
    </g>
  }
}

view TeaTray(cups: Int, cups_left: Int) {
  <g transform="translate(118 378)">
    <ellipse cy="5" rx="100" ry="23" fill="#000" opacity="0.25"/>
    <ellipse rx="98" ry="22" fill="#a87a2e" stroke="#e2b45a" stroke-width="3"/>
    for cup in 0..cups {
      <g transform="translate({(2 * cup + 1 - cups) * 12} 7) scale(1.3)">
        <TeaGlass is_full={cup < cups_left}/>
      </g>
    }
  </g>
}
