# The Next Carpet Down

A game about running a carpet shop, as a web page of HTML and SVG. You have ten weeks and thirty
visits in which to turn a stall into a fortune. It's written in Stet, whose pages are experimental,
and it has been tried only in Chromium.

    stet run --watch    # serves it at http://127.0.0.1:8080 (needs Node 22.15 or later)
    stet test           # checks the code and runs its tests, some of them in Chromium
    stet prove          # proves the claims
    stet release        # writes the site to site/dist

## How to play

- **Unroll carpets** from the rack. Each takes a cup of tea, and a visitor has five to seven.
- **Listen.** Everyone loves one color, pattern, size and weave, and gives a carpet a heart for
  each. The notebook crosses out what their reactions rule out, and closes in on their purse.
- **Mind the order.** A dearer piece makes later ones seem worth up to 50% more, and does most when
  it comes first. But if the visitor loves it, it spoils whatever they don't love more. Knots also
  look finer straight after coarse ones.
- **Name a price** for any carpet on the floor. The third refusal ends the visit. When an earlier
  carpet lifted the price, the ledger credits it, so you can see what earns its place unsold.
- **Between weeks,** buy carpets, commission your own designs, fund looms, move to a better address
  or let the dealer take dead stock. Once a week you can invite a visitor back, and keep your notes.

The season is saved in the browser after every move, and chance comes from its seed, so reloading
changes nothing. Your score is your cash and your stock at cost. "How to play" has the figures.

## What a carpet earns by being shown

A carpet is credited only for what it added on balance, going by the lines that name it in the sold
carpet's reckoning.

- Whatever it took off, by spoiling or by coarser or same knots, is set against its own "feels
  gentle" line first, and then against its own "looks finer" line. It's never set against another
  carpet's lines.
- What's left of those lines is credited, gentle first, and only so far as the price needed it. With
  nothing left there's no credit.
- A credit is never more than what's left of its line, even if the visitor pays over 100% of what a
  carpet seems worth.

So a showpiece with lines of +70 and −5 earns at most 65, and one with +70, −5 and −84 earns nothing.
Credits are recorded with the sale, and a saved season keeps them as they were recorded.

## The rules that it keeps

These are **proved,** for every input, of the code in site/src/rules/:

- No move changes a visitor during their visit, and one who's invited back returns with the same
  taste and purse.
- Hearts count exactly the loved features that a carpet has. Praise, complaints, remarks on a tag
  and the reasons for refusing a price are all true.
- A visitor buys only a carpet that they've seen during this visit, at the price that you named, and
  never for more than they carry. An open visit accepts every price that's within their limit.
- A visitor sees no more carpets than they have cups, and refuses at most three prices.
- The books have one line for each serial. No move changes a recorded cost or sale, so nothing is
  sold twice, and a deal is recorded at exactly the agreed price.
- Cash is exactly the capital, less purchases and investments, plus sales. It's never negative.
- The notebook never marks a feature wrongly. Its ranges for the purse and for a price always hold
  the true figure, and its forecast of hearts covers every taste that's still possible.
- Every carpet sways the next one's worth by some percentage, though on a cheap piece that can round
  to nothing. Only a dearer carpet that was shown earlier can make a price feel gentle, and only one
  that also got two hearts or more can spoil it.
- On a sale, no carpet is credited with more than the sum of the reckoning's lines that name it, and
  it gets nothing if that sum is zero or less. It gets the whole sum if a visitor who pays 100% or
  more goes to their limit, and their purse didn't hold that limit down.
- Every credit is positive, and a sale's credits never add up to more than its price. A new sale
  goes into the books with just those credits, and one to the dealer with none.

Those proofs take two short definitions as given, and tests check them: `Taste.loves`, which says
whether a feature is loved, and `willing_price`, which turns a carpet's worth into a limit.

These are **only tested:**

- The exact sizes of those effects and of the reckoning's lines, and that the notebook's ranges are
  as narrow as they should be.
- How much of a carpet's sum is credited on any other sale, how that's split between its two lines,
  and adding up its credits over a season.
- That allowed moves go through, that workshops, leases and the dealer charge what they say, and
  that the rack never overflows.
- That no two carpets in a season have the same name, or the same knots. Each has its serial knotted
  into its top edge.
- All that the page shows, including the visitors' wording, and saving and sharing between tabs.
- That the game rewards its own advice. Scripted shopkeepers play whole seasons, and those who skip
  the showpiece, don't listen or don't reinvest end up poorer on average.

A saved season whose books don't add up is replaced by a new one. Nothing stops a player from
reading a visitor's secrets in the browser's storage.

## The code

| In site/src/ | What's there |
|-|-|
| rules/ | The game, with no vars or views. Start at game.stet, where `Game.play` makes every move |
| art/ | The loom that charts each carpet knot by knot, and the drawings of the room and its visitors |
| views/ | The screens and dialogs, each with its styles beside it |
| state.stet, words.stet | The saved season, and what people say |

It uses Stet's look, icons, dialogs, data table and zoomable picture. It leaves extra/sortable, since
the order is chosen a carpet at a time and can't be rearranged. It leaves toasts and tooltips too,
since each result stays in view where it happened, and the only two hints are plain titles.
