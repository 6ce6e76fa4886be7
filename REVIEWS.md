# Reviews

## 2027-01-09, at 6716e80 (after tips)

**No bug found.**

### What was tried

All on the built page, in Chromium.

- Twelve whole seasons (452 visits, 129 of them by guests and regulars), with reloads at random.
  Worths, limits, tips, cash, who's in the book and the ledger's sums were compared with a separate
  model. All agreed, including 18 tips that a purse cut short.
- 258 saves from seasons played in three older builds: before tips, before regulars and before the
  credits were corrected. Each opened with no notice, and with the same cash and credits.
- A double click on each button that makes a move, a double tap on most, and a held Enter. None
  made two moves.
- Odd prices ("1,200", "12.5", "٥٠", 0, 100000), the slider after a refusal, the ledger sorted by each
  column, and seven windows from 320 to 1920 px wide.
- Two tabs, with a question open in one. A save cut short, a save with too large a tip, and storage
  that's full or blocked.

### Gaps, for the owner to decide

Each was seen. None counts as a bug, since README.md allows it or an owner could fairly want it.

1. **A tab left open across an update can undo play, with no notice.** Open a season in the build
   before tips (d7d6260), and in this one in a second tab. There, sell Kaveh the fine mat for 217 (the
   ticket's case 1) and go on to the workshops. Then unroll a carpet in the old tab, which can't read
   a save with a tip. Both tabs go back to before the sale, from 1,026 dinars to 788. The later season
   is kept as "season.unread", but nothing on the page brings that back.
2. **A tip can cost you a regular.** Make Kaveh a teacher with 230 dinars. At 209 he tips 20 and joins
   the book. At 210 the counter says "Would please" and "They'd tip up to 21", and he tips his last 20
   and doesn't join. Before tips he'd have joined at any price up to 217. The help warns of this, but
   the counter doesn't.
3. **A credit can give a regular's limit away.** If Kaveh pays up to 90%, unroll the silk rug and sell
   him the fine mat for 217. The recap hides his limit, but credits the rug with 22. So he'd have paid
   195 for a worth of 217, which is 90% exactly. README.md calls this a guess.
4. **The counter can call a sure price a gamble.** After case 1, Kaveh has shown that he pays 100% or
   more, and has at least 202 left. Next week, 180 for the garden rug (worth 180) is still "A gamble.
   Their limit is 153–207", so a careful player asks less than they could.
5. **Two carpets can look alike.** With the same dyes, 600 seeds gave about 120 different rustic mats
   in each of stripes, octagons and medallion. So about one such pair in 120 looks the same, but for
   the serial that's knotted into the top edge.
