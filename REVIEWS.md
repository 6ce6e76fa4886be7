# Reviews

## 2027-01-09, at 6716e80 (after tips)

**No bug found.**

### What was tried

All on the built page, in Chromium.

- Twelve whole seasons (452 visits, 129 of them by guests and regulars), with reloads at random.
  Worths, limits, tips, cash, who's in the book and the ledger's sums were compared with a separate
  model. All agreed, including 18 tips that a purse cut short.
- 258 saves from seasons played in three older builds: before tips, before regulars and before the
  credits were corrected. Each opened with no notice, and with the same cash and credits.
- A double click on each button that makes a move, a double tap on most, and a held Enter. None
  made two moves.
- Odd prices ("1,200", "12.5", "٥٠", 0, 100000), the slider after a refusal, the ledger sorted by each
  column, and seven windows from 320 to 1920 px wide.
- Two tabs, with a question open in one. A save cut short, a save with too large a tip, and storage
  that's full or blocked.

### Gaps, for the owner to decide

Each was seen. None counts as a bug, since README.md allows it or an owner could fairly want it.

1. **A tab left open across an update can undo play, with no notice.** Open a season in the build
   before tips (d7d6260), and in this one in a second tab. There, sell Kaveh the fine mat for 217 (the
   ticket's case 1) and go on to the workshops. Then unroll a carpet in the old tab, which can't read
   a save with a tip. Both tabs go back to before the sale, from 1,026 dinars to 788. The later season
   is kept as "season.unread", but nothing on the page brings that back.
2. **A tip can cost you a regular.** Make Kaveh a teacher with 230 dinars. At 209 he tips 20 and joins
   the book. At 210 the counter says "Would please" and "They'd tip up to 21", and he tips his last 20
   and doesn't join. Before tips he'd have joined at any price up to 217. The help warns of this, but
   the counter doesn't.
3. **A credit can give a regular's limit away.** If Kaveh pays up to 90%, unroll the silk rug and sell
   him the fine mat for 217. The recap hides his limit, but credits the rug with 22. So he'd have paid
   195 for a worth of 217, which is 90% exactly. README.md calls this a guess.
4. **The counter can call a sure price a gamble.** After case 1, Kaveh has shown that he pays 100% or
   more, and has at least 202 left. Next week, 180 for the garden rug (worth 180) is still "A gamble.
   Their limit is 153–207", so a careful player asks less than they could.
5. **Two carpets can look alike.** With the same dyes, 600 seeds gave about 120 different rustic mats
   in each of stripes, octagons and medallion. So about one such pair in 120 looks the same, but for
   the serial that's knotted into the top edge.

## 2027-01-09, at 4088e26 (a second look)

**No bug found.**

### What was tried

All on the released page, in Chromium, and mostly what the review above left out.

- 27 seasons of random play, one after another with no reload (about 5,000 steps). A separate model
  agreed with the notebook's marks, the rack's forecasts and earnings, the hearts forecast at
  weekends, the workshops' prices, the week's takings, and the finale's fortune and best sale. Each of
  112 commissions came as it was drawn, at the price shown.
- At 931 of those steps, the page was compared with a fresh load of its save. Nothing was stale.
- The largest season, of 147 carpets, with cash added to the save. Every line of its ledger can be
  scrolled to on a desktop, a tablet and a phone. With the processor slowed sixfold, none of nine
  kinds of press took a second.
- The back button, a frozen tab, a crashed tab, a restarted or killed browser, and a damaged record.
  Two tabs buying in the same millisecond, 25 times: one purchase stood, and both tabs agreed.
- Enter and Space, pressed again and again. Double taps 0.12 and 0.3 seconds apart, on eleven buttons
  at three sizes, none of which made two moves. Nineteen more ways of typing a price.
- A phone on its side, a window as small as at 400% zoom, high contrast, and larger fonts.

### Gaps, for the owner to decide

Each was seen. None counts as a bug, since the page gives a warning, the browser is the cause, or an
owner could fairly leave it.

1. **A killed browser undoes up to a minute of play, with no notice.** Make a move every three seconds
   for two minutes, and kill the browser's processes. It reopened 17 moves back: in week 3 with 707
   dinars, and not week 4 with 923. README.md says that the season is saved after every move, but the
   browser writes it to disk later. Quitting, or a crash of just the tab, lost nothing.
2. **The warning that saves are failing comes only once.** With storage full, make a sale and dismiss
   "Your changes couldn't be saved". The next sale brings no warning. The page then has 521 dinars,
   and the save still has 32.
3. **After a failed save, two tabs can part ways.** With storage full, make a sale in one tab. Free the
   storage, and play on in a second. Presses in the first then neither save nor catch up, though
   there's room and README.md says that a tab which falls behind catches up. It keeps its warning, and
   the second tab's play is safe.
4. **A larger font cuts off the ledger's figures.** At 1366 by 768, with the browser's font at 24 px, a
   profit of 2,680 reads "+2…", a tip of 338 reads "3…", and the headings read "C.", "S…" and "P.".
   At 20 px, names and headings are cut. At the usual 16 px, all of it fits.
5. **The keyboard's focus is dropped after many moves.** After Enter on "Unroll", "Buy", "Order it",
   "Next visitor", "Open for week" or an "Ask" that's refused, nothing has the focus. And since a sale
   puts it on "Next visitor", a second Enter 0.2 seconds after the price skips the recap for good.
6. **A dream can come with a complaint.** Once all four of a visitor's loves have been spoken of, a
   four-heart carpet can get "That's the one I've dreamed of! I wasn't after ivory." It's true, of
   the carpet's other dye, but it reads like a contradiction.
