# The Next Carpet Down

This is a game about running a carpet shop, played in a web page. You choose which carpets to unroll
and in what order, learn each visitor's taste, and name your price. You have ten weeks to turn a
stall into a fortune.

## Starting it

You need Stet, and Node 22.15 or later. Run this, and then open http://127.0.0.1:8080.

    stet run --watch

Stet's pages are experimental, and the game has been tried only in Chromium.

## A first visit

1. **Unroll a carpet** from the rack. The visitor drinks a cup of tea, gives it up to four hearts and
   says something about it. Your notebook crosses out whatever that rules out.
2. **Unroll a few more, and mind the order.** A dear piece that's shown early makes later ones seem
   worth more, unless the visitor loves it, and then it spoils them.
3. **Name a price** for any carpet on the floor, and press "Ask". The counter says whether that price
   is sure, a gamble or hopeless.
4. **Read the recap,** and go on to the next visitor. After the week's last, you spend your takings
   at the workshops.

For example, you have 596 dinars when Kaveh the doctor comes in. You unroll a silk rug with a tag of
700, which gets one heart, and then a fine mat with a tag of 140, which gets three. By itself the mat
would be worth 217 to him, but after the rug it seems worth 317. If you ask 300, he pays, and the rug
is credited with 83 of that. If you ask 217, he's delighted, tips you 21 and becomes a regular.

Your own first visitor is drawn by chance. This command plays Kaveh's visit, in which the rug is
carpet 1 and the mat is carpet 3.

```sh
stet eval site/src/rules/seasons.tests <<'END'
shown = played(garden_season(), [:unroll(1), :unroll(3)])
shown.visit.appraisal(1).worth()
played(shown, [:ask(3, 300)]).books.cash
played(shown, [:ask(3, 217)]).books.cash
END
```

It prints what the mat seems worth, and your cash after each price.

```
shown.visit.appraisal(1).worth() => 317
played(shown, [:ask(3, 300)]).books.cash => 896
played(shown, [:ask(3, 217)]).books.cash => 834
```

## What is proved, and what is only tested

Each rule below is given once, under a heading that says how sure it is. A **proved** rule holds for
every input to the game's rules, in site/src/rules/. One that's **only tested** has held in the cases
that the tests try. All that the page shows is only tested, including its words and pictures, and so
is that each button shows the rules' price and makes the move that it names.

Where a rule says "in an unedited season", it's proved of one that this version began, and whose save
nobody has changed by hand.

## The rules

### Visitors

**Proved**

- Everyone loves one color, pattern, size and weave, and gives a carpet a heart for each of those
  that it has. No move changes a visitor during their visit.
- Praise, complaints, remarks on a tag and the reasons for refusing a price are all true, and your
  notes leave none of them out. A carpet that gets four hearts as it's unrolled is always praised
  for a loved feature, even if that's been said before.
- A visitor has five to seven cups of tea, and sees no more carpets than that. They leave on refusing
  a third price.
- They buy only a carpet that they've seen during this visit, at the price that you named. They
  accept every price up to their **limit**, and none above it. That's 85% to 115% of what the carpet
  seems worth, according to their generosity, or what's left of their purse if that's less.
- The notebook never marks a feature wrongly. Its ranges always hold the true figure, for the purse,
  the limit, a tip, and a carpet's hearts and worth at home. The purse's range starts at 1 or more
  for anyone who has money left.

**Only tested**

- The notebook's marks and ranges are as narrow as they should be. The purse's range is compared with
  a plain model, over whole seasons.
- What someone pays, with any tip, proves that they had that much, and then comes off both ends of
  their purse's range. The notebook doesn't use it to narrow their generosity.
- Each carpet on the floor shows its profit or loss at its highest sure price.

### What a carpet seems worth

A carpet's **worth at home** is its tag adjusted for its hearts. Its **reckoning** starts from that,
and has a line for each way in which earlier carpets sway it. "How to play", in the game, has the
percentages.

**Proved**

- Every line names the right carpet and has the right amount, by the figures in sways.stet, and the
  lines add up. They go by the visitor's true hearts, and by just the carpets that came before.
- Only a dearer carpet can make a price **feel gentle**. It adds up to 50%, and does most when it
  comes first.
- A carpet can be **spoiled** only by a dearer one that got at least two hearts, and no fewer than it
  did. Such a piece never adds more by gentleness than spoiling takes off.
- Knots **look finer** straight after coarser ones. Every carpet puts a line for its knots in the
  next one's reckoning, and that's never 0%.
- The order of showing never adds more than 74%, or makes a worth negative. A carpet never loses a
  larger share of its worth for having more hearts itself.

### Credits

When an earlier carpet lifts a price, the ledger **credits** it, so that you can see which stock
earns its place unsold.

**Proved**

- On a new sale, no carpet is credited with more than the sum of the lines that name it, however
  generous the buyer is. So lines of +70 and −5 earn at most 65, and +70, −5 and −84 earn nothing. It
  gets that whole sum if a visitor who pays 100% or more goes to their limit, and their purse didn't
  hold that limit down.
- A new sale's credits are all positive, and never add up to more than its price. It goes into the
  books with just those, and a sale to the dealer with none. What a carpet has earned is the sum of
  its recorded credits.

**Only tested,** against a slow model

- Whatever a carpet took off, by spoiling or by its knots, is set against its own "feels gentle" line
  first, and then against its own "looks finer" line. It's never set against another carpet's lines.
- What's left of those lines is credited, gentle first, and only so far as the price needed it. No
  credit is more than what's left of its line.

### Guests and regulars

**Proved**

- Once a week, before week 10, you can invite a visitor back after showing them a carpet. That
  **guest** takes the place of next week's first stranger. Otherwise, which strangers come depends
  only on the season's seed, the calendar and your address.
- A sale **pleases** exactly when the carpet got two hearts or more, and the price is at most its
  worth at home.
- A buyer goes into the **customer book**, as a **regular**, exactly when their sale pleases, leaves
  them money after any tip and is before week 10. A regular is taken out as they come in, so they
  stay only by another such sale. No move changes anyone else's page.
- At a weekend you may write to one regular, free, and can change your mind until the shop opens. The
  letter brings that person once, as the week's fourth visitor, and nobody else comes fourth.
- A guest or a regular returns with the same taste, cups and generosity, and with their first purse
  less what they've paid. You keep your notes on them, and can't invite them back.
- In an unedited season, nobody pays more over all their visits than the purse that they first came
  with, counting tips.

**Only tested**

- The counter says whether your price would please. One press fills in the highest that would, even
  if the visitor can't or won't pay that much.
- The recap says who joined the book, stayed or left, and why. It keeps the taste, purse and limit of
  anyone in the book secret, but gives their sale's credits, from which you could guess at their
  generosity. In week 10 it tells all about its own visitor, and nothing about those still waiting.
- The book has the deepest purse first, going by your notes. Each page lists what isn't ruled out,
  and each purchase with its tip. The fullest book, of 27 people, fits a phone.
- Offers, the rack and commissions forecast the hearts of the guest and of the regular that you wrote
  to, by name. A commission also gives its worth at home to each.
- A letter doesn't change the next weekend's offers.

### Tips

**Proved**

- A buyer is **delighted** if the sale pleases and the carpet got three hearts or more. That goes for
  any visitor, in any week. Nobody else tips, and the dealer never does.
- On a new sale, a delighted buyer adds a tip of a tenth of the price, dropping any fraction. It comes
  out of their purse, so one who has less than that after the price tips just what's left.

**Only tested**

- The counter tells of a tip beforehand, going by your notes, so that it gives no purse away. Unless
  they prove that the whole tip can be paid, it says "up to" the most that they allow.
- The buyer hands it over with a kind word, and the recap gives the amount. A tip of nothing goes
  unmentioned. When a buyer at their limit tips, the price isn't called "the very last dinar".
- The ledger has each tip beside its sale, and their sum, even while there are none. A tip is no part
  of a carpet's price, profit or credits, or of the weekend's and the finale's "sold for".

### The workshops and the books

**Proved**

- A season is ten weeks of three visits, or four after a letter. Between weeks you can buy carpets,
  commission your own designs, fund looms, move to a better address and sell stock to the dealer.
- A move that's allowed is always carried out, and puts only its own purchase, sale or investment in
  the books. One that isn't allowed changes nothing, and no move crashes the rules. moves.stet says
  when each is allowed, and what it does.
- A workshop charges 68%, 57% or 46% of the tag, by its looms, or 12 points more for a commission.
  The dealer pays 35% of the tag, which is never more than a workshop charges. These prices drop any
  fraction of a dinar, but are at least 1.
- Each workshop takes one commission a week, and delivers the very design that you ordered. For every
  taste, and with any number of looms, some workshop will take one that gets four hearts, given the
  cash, the room and that week's commission unused.
- A loom or a lease costs its listed price, and you get it. The rack never overflows.
- Every cost, price and tip is recorded exactly, and no move changes one. So nothing is sold twice,
  or tipped for twice.
- Your cash is the capital, less purchases and investments, plus sales and tips, and it's never
  negative. Your score is your **fortune**, which is your cash and your stock at cost. That equals
  the capital, less investments, plus the profit or loss on each sale and its tip.
- No two carpets in a season's books or on offer have the same serial number, nor the same name in an
  unedited season. Nor do they have just the same knots, since art/chart.stet knots each one's serial
  into its top edge. Two of one design may look alike in every other way.

**Only tested**

- A commission can have either of its workshop's two patterns, any two different dyes and any weave.
  Only ready-made carpets keep to a workshop's own weaves.
- The proofs take some tables as given: what looms and leases cost, how much each rack holds, who
  comes to each address and which patterns each workshop has. Those are tested, as are the ready-made
  offers and the cost of the first stock.
- The six patterns differ in every weave and size.
- The five higher titles start at fortunes of 2,000, 4,000, 7,000, 10,000 and 14,000.
- The game rewards its own advice. Scripted shopkeepers who skip the showpiece, don't listen or don't
  reinvest end up poorer on average. They write no letters, so nothing tests how well regulars pay.

### Saving, and what can't be undone

**Proved,** if the browser behaves as Stet's experimental model of it says

- No screen sells to the dealer, or gives up the unfinished season that it's showing, without a yes
  to a question. That the yes was about that very carpet or season is only tested.
- The page writes your save, or has its spare written, only as it opens, makes a move, begins a new
  season or hears that the save was changed from outside.

**Only tested**

- The season is saved in the browser after every move, and chance comes from its seed, so reloading
  changes nothing. Tabs share it, and none erases play that you didn't give up. A press in a tab that
  has fallen behind only brings it up to date, even if a dialog was open.
- A move that's been on the screen for two seconds survives a crash, and so do a new season and your
  best fortune. Local storage can be a minute late in reaching the disk, so each save also goes into
  a **spare**, a file that's written at once. The tests kill a real browser, but cut no power.
- The spare is brought back only if local storage has gone back to before it, so it never replaces
  later play. The shop opens once the spare has been read, or after five seconds without an answer.
- While the season on the screen isn't saved, a **sign** says so, in the top bar and in the ledger,
  the help, the loupe and a commission. It can't be dismissed. Play goes on, and once there's room
  the next move saves everything and the sign goes.
- The sign is also there while the spare can't be read or written, or has taken over a second and a
  half to write. A reload then keeps your play, but a crash may not.
- An older version's save opens, and goes on with the visitors and offers that it would have had. It
  shows its credits and remarks as they were recorded, even a complaint about a four-heart carpet. If
  it's from before regulars its book is empty, and its sales from before tips have none.
- A save that passes the checks below can be drawn. One that's refused gives a new season, which is
  the same in every tab and after a reload. At your first move the old text is set aside in the
  browser's storage, as "season.unread".
- A notice tells of that new season until you dismiss it or make a move in any tab. Before that move,
  a reload or another tab shows it again. There's none on a first visit, after a save was removed, or
  in a tab that was open when its save was damaged, which still has your season and saves it at your
  next move. The notice is in a live region, but hasn't been tried with a real screen reader.

**Checked whenever a save is read**

A save is refused if its books don't add up, its notes aren't true of its visitor, its rack
overflows, a credit isn't from 1 to its sale's price, a tip wasn't earned or is over a tenth, two
carpets share a serial, a regular has no money left, its letter is to someone who isn't in the book,
or its register is behind a serial that's in use or further on than a season could be.

### The keyboard and the screen

**Only tested**

- After a move by keyboard, the focus is in view. It stays on the pressed button if that can still be
  used. Otherwise it goes to the next carpet down the rack, or to the pressed carpet's row or the
  nearest heading above. On a new screen it's on the first heading, and at a recap on its button.
  After a refused price that leaves a try, it's in the price field, with the price selected.
- A click or a tap does none of that, so it scrolls nothing and brings up no keyboard.
- For half a second after any move, Enter and Space do nothing, on any control.
- With the browser's font at 16 to 24 px, every heading, name and figure in the ledger is whole. It
  may scroll sideways for that, but doesn't at 16 px in a window of 1366 by 768.

Three things were checked only by eye: that each pattern can be recognized, that the customer book is
handsome, and that the commission dialog's focus doesn't look like a choice.

## Settled limits

- **A tab that failed to save while another played on may stay apart.** It neither saves nor catches
  up, even once there's room, so that it erases nothing. It keeps the sign for as long as it shows its
  own season, and a reload gives that up for the saved one.
- **If the spare can't be read after a crash, a move gives it up.** The page shows what local storage
  has, with the sign, and play from there counts as later.
- **A piece needn't change the next one's worth by a whole dinar.** Its percentage may round to no
  dinars, or be canceled by other lines.
- **A save needn't resist cheating,** since the player cheats nobody else. Its names, tags and past
  prices can be edited by hand if it still passes its checks, and a visitor's secrets can be read
  there.

## Working on the code

    stet test           # checks the code and runs its tests, some of them in Chromium
    stet test --scripts # also runs those in test/, which need Python 3 and Chromium
    stet prove          # proves the claims
    stet release        # writes the site to site/dist

| In site/src/ | What's there |
|-|-|
| rules/ | The game, with no vars or views. Start at game.stet, where `Game.play` makes every move. moves.stet, purses.stet and sways.stet are only for the proofs |
| state.stet, deduced.stet | The season that the screens show and change, and what the notebook makes of it |
| saving/ | The saved season, the best fortune, the spare, and the opening that recovers from a crash |
| views/ | The screens and dialogs, each with its styles beside it. Draw a new dialog in a `ShopDialog`, which gives it the sign |
| art/ | The loom that charts each carpet knot by knot, and the drawings of the room and its visitors |
| keyboard.stet | Where the focus goes after a move, and the pause before the next key |
| words.stet | What people say |

Tests are beside what they test. The page's tests of saving are all in saving/, with a file for each
thing that can befall a save. The tests share visitors and carpets in rules/samples.tests, seasons in
rules/seasons.tests and presses in fixture.tests. The scripts in test/ drive Chromium for what a page
test can't do, which is to kill it or set its font.

The page uses Stet's look, icons, dialogs, toasts, data table and zoomable picture. It leaves
extra/sortable, since the order is chosen a carpet at a time and can't be rearranged, and tooltips,
since the few hints are plain titles. The customer book isn't a data table, since each regular has a
page with pictures, and it has their portraits in place of avatars. The commission dialog picks whose
notes to mark with segmented buttons and not with tabs, since the panel stays the same. The spare is
used in place of storage's `:unsent` area, which doesn't tell a page when its copy has been read
back, or has reached the disk.
