# The Next Carpet Down

A game about running a carpet shop, as a web page of HTML and SVG. You have ten weeks of three
visits, and the regulars that you win, in which to turn a stall into a fortune. It's written in
Stet, whose pages are experimental, and it has been tried only in Chromium.

    stet run --watch    # serves it at http://127.0.0.1:8080 (needs Node 22.15 or later)
    stet test           # checks the code and runs its tests, some of them in Chromium
    stet test --scripts # also runs those in test/, which need Python 3 and Chromium
    stet prove          # proves the claims
    stet release        # writes the site to site/dist

## How to play

- **Unroll carpets** from the rack. Each takes a cup of tea, and a visitor has five to seven.
- **Listen.** Everyone loves one color, pattern, size and weave, and gives a carpet a heart for
  each. Four hearts always come with praise, even if it's been said before. The notebook crosses out
  what their reactions rule out, and closes in on their purse.
- **Mind the order.** A dearer piece makes later ones seem worth up to 50% more, and does most when
  it comes first. But if the visitor loves it, it spoils whatever they don't love more. Knots also
  look finer straight after coarse ones.
- **Name a price** for any carpet on the floor, where each shows its profit or loss at its highest
  sure price. The third refusal ends the visit. When an earlier carpet lifted the price, the ledger
  credits it, so you can see what earns its place unsold.
- **Take the last dinar, or win a regular.** A buyer who's pleased can be asked to come again, and
  one who's delighted leaves a tip.
- **Between weeks,** buy carpets, commission your own designs, fund looms, move to a better address
  or let the dealer take dead stock. Once a week you can invite a visitor back, and keep your notes.
- **Have a dream woven.** Each workshop takes one commission a week, in either of its two patterns,
  with two different dyes and in any weave. Only its ready-made carpets keep to its own weaves.

Your score is your cash and your stock at cost, and the five higher titles start at 2,000, 4,000,
7,000, 10,000 and 14,000. "How to play" has the other figures.

With the browser's font at 16 to 24 px, every heading, name and figure in the ledger is whole. It may
scroll sideways for that, but doesn't at 16 px in a window of 1366 by 768.

## Saving

- The season is saved in the browser after every move, and chance comes from its seed, so reloading
  changes nothing. Tabs share it, and a press in one that has fallen behind only brings that up to
  date.
- **A move that's been on the screen for two seconds survives a crash,** and so do a new season and
  your best fortune. Local storage can be a minute late in reaching the disk, so each save also goes
  into a **spare**, a file that's written at once.
- The spare is brought back only if local storage has gone back to before it, so it never replaces
  later play. The shop opens once the spare has been read, or after five seconds without an answer.
- **While the season on the screen isn't saved, a sign says so,** in the top bar and in the ledger,
  the help, the loupe and a commission. It can't be dismissed. Play goes on, and once there's room
  the next move saves everything and the sign goes.
- The sign is also there while the spare can't be read or written, or has taken over a second and a
  half to write. A reload then keeps your play, but a crash may not.

## The keyboard

- After a move by keyboard, the focus is in view. It stays on the pressed button if that can still be
  used. Otherwise it goes to the next carpet down the rack, or to the pressed carpet's row or the
  nearest heading above. On a new screen it's on the first heading, and at a recap on its button.
- After a refused price that leaves a try, it's in the price field, with the price selected.
- For half a second after any move, Enter and Space do nothing, on any control.
- A click or a tap does none of this to the focus, so it scrolls nothing and brings up no keyboard.

## Regulars

- A carpet's **worth at home** is its tag adjusted for taste, without any line from earlier carpets.
  A sale **pleases** if the carpet got two hearts or more and the price is at most that worth. The
  counter says whether your price would, and one press fills in the highest that would.
- A pleased buyer with money left after any tip goes into the **customer book**, except in week 10.
  So can a guest.
- Each weekend you may **write to one regular**, free, and change your mind until the shop opens.
  They come fourth that week, after the usual three, and can't be invited back. The others wait.
- Offers, the rack and commissions forecast the hearts of the guest and of that regular, by name. A
  commission also gives its worth at home to each.
- A regular has the same taste, cups and generosity, and brings only **what's left of their purse**.
  Your notes carry over. What they paid, with any tip, proves that they had that much, and then comes
  off both ends of the purse's range, which starts at 1 or more for anyone in the book.
- They **stay in the book** only by another pleasing sale that leaves them money.
- The recap says who joined, stayed or left, and why. It keeps the taste, purse and limit of anyone
  in the book secret, and in week 10 it tells all.
- A season that was saved before there were regulars opens with an empty book.

These were left open, and have been decided so:

- The press fills in the worth at home even if the visitor can't or won't pay that much.
- The book has the deepest purse first, going by your notes, and lists only what isn't ruled out.
- After any sale the notebook gives what's left. It doesn't use a price paid to narrow generosity.
- The recap still gives a regular's credits, from which a careful player could guess at generosity.
- In week 10 each recap tells all about its own visitor, and nothing about those still waiting.

## Tips

- A buyer is **delighted** if the sale pleases and the carpet got three hearts or more. That goes for
  strangers, guests and regulars, in every week. The dealer never tips.
- A delighted buyer leaves a **tip** on top of the price. It's usually a tenth of the price, dropping
  any fraction of a dinar. A tip of nothing goes unmentioned.
- The counter tells of the tip beforehand, the buyer hands it over with a kind word, and the recap
  gives the amount. It goes into your cash, and so into your fortune.
- The ledger has each tip beside its sale, and their sum. The customer book has it with the purchase.
- A carpet's sale price, its profit, the credits, haggling and whether a sale pleases all go by the
  price alone.
- Sales that were saved before there were tips have none.

These were left open, and have been decided so:

- **A tip comes out of the purse, since nobody overspends.** A buyer who has less than a tenth left
  after the price tips just what's left. They still accept every price that they would have.
- So a tip can take the last dinar, and then the buyer doesn't join the book, or stay in it.
- The counter goes by your notes, so it gives no purse away. Unless they prove that the whole tip can
  be paid, it says "up to" the most that they allow.
- When a buyer at their limit tips, the recap doesn't call the price "the very last dinar".
- The weekend's "you sold … for" and the finale's "Sold for" are prices, without tips.
- The ledger has its column and its sum for tips even while there are none.

## What a carpet earns by being shown

A carpet is credited only for what it added on balance, going by the lines that name it in the sold
carpet's reckoning.

- Whatever it took off, by spoiling or by coarser or same knots, is set against its own "feels
  gentle" line first, and then against its own "looks finer" line. It's never set against another
  carpet's lines.
- What's left of those lines is credited, gentle first, and only so far as the price needed it. With
  nothing left there's no credit.
- A credit is never more than what's left of its line, even if the visitor pays over 100% of what a
  carpet seems worth.

So a showpiece with lines of +70 and −5 earns at most 65, and one with +70, −5 and −84 earns nothing.
Credits are recorded with the sale, and a saved season keeps them as they were recorded.

## The rules that it keeps

### Proved

These hold for every input. They're about the game's rules, in site/src/rules/, unless they say
otherwise. That the page draws the rules' answers, passes on your presses and saves the season is
only tested.

**Visitors**

- No move changes a visitor during their visit. A guest (someone invited back) or a regular returns
  with the same taste, cups and generosity, and with their first purse less what they've paid. You
  keep your notes.
- Hearts count exactly the loved features that a carpet has. Praise, complaints, remarks on a tag
  and the reasons for refusing a price are all true, and the notes leave none of them out.
- A carpet that gets four hearts as it's unrolled is praised for one of its loved features. An older
  saved season may still hold a complaint about one, and shows it as it was said.
- A visitor buys only a carpet that they've seen during this visit, at the price that you named, and
  never for more than they carry.
- They accept every price up to their limit, and none above it. The limit is 85% to 115% of what the
  carpet seems worth, according to their generosity, or what's left of their purse if that's less.
- A visitor sees no more carpets than they have cups, and leaves on refusing a third price.
- The notebook never marks a feature wrongly. Its ranges always hold the true figure, for the purse,
  the limit, a carpet's hearts and its worth at home. The purse's range starts at 1 or more for anyone
  who has money left. That the ranges are narrow enough to be useful is only tested.

**Regulars**

- Over all their visits, nobody pays more than the purse that they first came with, counting tips.
  That's in a season that this version began, if its save wasn't edited.
- A buyer is put in the book exactly when their sale pleases, leaves them money after any tip and is
  before week 10. A regular is taken out as they come in, and no move changes anyone else's page.
- A sale pleases exactly when the carpet got two hearts or more, and the price is at most its worth
  at home.
- A letter can be written only to someone in the book, and written or canceled only at a weekend. It
  costs nothing. It brings that person once, as the week's fourth visitor, and nobody else comes
  fourth.
- Nobody who has come back can be invited back.
- Which strangers come depends only on the season's seed, the calendar and the address, except that a
  guest takes the place of the week's first.

**Tips**

- No sale in the books has a tip unless its buyer was delighted, and no tip is over a tenth of its
  price. It's recorded with the sale, which no move changes, so nobody tips twice for one.
- On a new sale, a delighted buyer tips exactly a tenth, dropping any fraction, or all that the price
  leaves them if that's less. The price and the tip together are never more than they carry.
- The notebook's range for a tip holds the one that the visitor would leave at that price.

**Moves and money**

- A move that's allowed is always carried out, and puts only its own purchase, sale or investment in
  the books. One that isn't allowed changes nothing, and no move crashes the rules. moves.stet says
  when each is allowed, and what it does.
- A carpet that you buy is recorded at its workshop's price, which is 68%, 57% or 46% of the tag, or
  12 points more for a commission. A commission brings the very design that you ordered.
- For every taste, and with any number of looms, some workshop will take a commission that gets four
  hearts, given the cash, the room and that week's commission unused.
- The dealer pays his offer, which is 35% of the tag and never more than a workshop charges. These
  prices drop any fraction of a dinar, but are at least 1.
- A loom or a lease costs its listed price, and you get it. The rack never overflows.
- No move changes a recorded cost or sale, so nothing is sold twice, and a deal is recorded at
  exactly the agreed price.
- Cash is exactly the capital, less purchases and investments, plus sales and tips. It's never
  negative. Your fortune is the capital, less investments, plus the profit or loss on each sale and
  its tip.

**Each carpet is unique, within its season**

- No two carpets in the books or on offer have the same serial number.
- No two of them have the same name, in a season that this version began, if its save wasn't edited.
- No two of them have just the same knots, since art/chart.stet knots each one's serial into its top
  edge. Two of one design may look alike in every other way.

**Worth and credits**

- In the reckoning of what a carpet seems worth, every line names the right carpet and has the right
  amount, by the figures in sways.stet, and the lines add up. It goes by the visitor's true hearts,
  and by just the carpets that came before.
- The order of showing never adds more than 74%, or makes a worth negative.
- Every carpet puts a line for its knots in the next one's reckoning, and that's never 0%. It may
  still round to no dinars, or be canceled by the other lines.
- Only a dearer carpet that was shown earlier can make a price feel gentle, and only one that also
  got two hearts or more can spoil it. A carpet never loses a larger share of its worth for having
  more hearts itself.
- A piece that could spoil a carpet never adds more by gentleness than spoiling takes off.
- On a new sale, no carpet is credited with more than the sum of the reckoning's lines that name it,
  and it gets nothing if that sum is zero or less. It gets the whole sum if a visitor who pays 100% or
  more goes to their limit, and their purse didn't hold that limit down. At other prices the exact
  credit is only tested.
- A new sale's credits are all positive, and never add up to more than its price. It goes into the
  books with just those, and a sale to the dealer with none. What a carpet has earned is the sum of
  its recorded credits.

**The page** (app.stet), if the browser behaves as Stet's experimental model of it says:

- No screen sells to the dealer, or gives up the unfinished season that it's showing, without a yes
  to a question. That the yes was about that very carpet or season is only tested.
- Only state.stet writes your save, or has its spare written. That it never erases play that you
  didn't give up, such as another tab's, is only tested.

### Only tested

- All that the page shows, including the visitors' wording and the pictures. That covers each button
  showing the price that the rules give, and making the move that it names.
- Saving, and sharing between tabs, even while a dialog is open or after a tab has missed a save.
- That a crash loses nothing, and that what's brought back replaces no later play. Page tests roll
  local storage back, and scripts kill a real Chromium. A power cut hasn't been tried.
- That whatever is on a screen with no sign is saved, with storage full or the disk full or slow.
- The focus and the half-second pause after every kind of move, on a desktop and a phone.
- That nothing in the ledger is cut short at any font from 16 to 24 px, with a season's most lines.
- That a player is told when a refused save is replaced, and that nobody else is. The notice is in a
  live region, but hasn't been tried with a real screen reader.
- That a save which passes its checks can be drawn.
- The tables of what looms and leases cost, how much each rack holds, who comes to each address and
  which two patterns each workshop has. The proofs take these as given.
- That the commission dialog offers every pattern in every weave, and that the six patterns differ
  in every weave and size. That each can be recognized was checked only by eye.
- Which ready-made carpets a workshop offers, and what the first stock costs.
- The exact credit where it isn't proved, and its split between "feels gentle" and "looks finer".
  Those are compared with a slow model.
- That the notebook's marks and ranges are as narrow as they should be. The purse's range is compared
  with a plain model, over whole seasons with regulars.
- That the recap keeps a regular's secrets, and the reason that it gives for leaving the book.
- That a letter doesn't change the next weekend's offers.
- The floor's profits, and the book's order and its lists of what was bought.
- That a season saved before there were regulars goes on as it would have, and that one saved before
  there were tips opens as it was.
- That the counter's words about a tip give no purse away, and that the ledger draws the right sums.
- That the fullest book, of 27 people, fits a phone. That it's handsome, and that the commission
  dialog's focus doesn't look like a choice, were checked only by eye.
- That the game rewards its own advice. Scripted shopkeepers play whole seasons, and those who skip
  the showpiece, don't listen or don't reinvest end up poorer on average. They write no letters, so
  nothing tests how well regulars pay.

### Checked as the page runs

A saved season is checked whenever it's read. It's refused if its books don't add up, its notes
aren't true of its visitor, its rack overflows, a credit isn't from 1 to its sale's price, a tip
wasn't earned or is over a tenth, two carpets share a serial, a regular has no money left, its letter
is to someone who isn't in the book, or its register is behind a serial that's in use or further on
than a season could be. You then get a new season, which is the same in every tab and after a reload.
At your first move the old text is set aside in the browser's storage, as "season.unread".

A notice says so, until you dismiss it or make a move in any tab. Before that move, a reload or
another tab shows it again. There's none on a first visit, after a save was removed, or in a tab that
was open when its save was damaged, since that still has your season and saves it at your next move.

## Settled limits

- **A tab that failed to save while another played on may stay apart.** It neither saves nor catches
  up, even once there's room, so that it erases nothing. It keeps the sign for as long as it shows its
  own season, and a reload gives that up for the saved one.
- **If the spare can't be read after a crash, a move gives it up.** The page shows what local storage
  has, with the sign, and play from there counts as later.
- **A piece needn't change the next one's worth by a whole dinar.** Every piece gives the next a
  percentage, which may round to no dinars or be canceled by other lines.
- **A save needn't resist cheating,** since the player cheats nobody else. Its names, tags and past
  prices can be edited by hand if it still passes its checks, and a visitor's secrets can be read
  there.

## The code

| In site/src/ | What's there |
|-|-|
| rules/ | The game, with no vars or views. Start at game.stet, where `Game.play` makes every move. moves.stet, purses.stet and sways.stet are only for the proofs |
| art/ | The loom that charts each carpet knot by knot, and the drawings of the room and its visitors |
| views/ | The screens and dialogs, each with its styles beside it |
| state.stet, spare.stet | The saved season, and the copy of it that outlasts a crash |
| keyboard.stet | Where the focus goes after a move, and the pause before the next key |
| words.stet | What people say |

The scripts in test/ drive Chromium for what a page test can't do: kill it, or set its font.

It uses Stet's look, icons, dialogs, toasts, data table and zoomable picture. It leaves
extra/sortable, since the order is chosen a carpet at a time and can't be rearranged. It leaves
tooltips too, since the few hints are plain titles. The customer book isn't a data table, since each
regular has a page with a face and pictures, and it has their portraits in place of avatars. The
commission dialog picks whose notes to mark with the look's segmented buttons and not with tabs,
since the panel stays the same. The spare is used in place of storage's `:unsent` area, which doesn't
tell a page when its copy has been read back, or has reached the disk.
