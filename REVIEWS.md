# Reviews

## 2027-01-08, at fbfa78a

**No bug was found.**

### What was tried

The page was tried in Chromium only.

- 44 random whole games, with some reloads, at 1366 by 768 and 390 by 800, drawn from both penalties. A separate model read only the page, and checked the decks, risk, harvest, orders and score at some 14,600 choices. All agreed, and every spring's packets fit the screen.
- Double clicks and taps on Harvest, "See the results" and the dialogs' Stay and Close. Enter held down, keys with Ctrl, Alt or Meta, and keys behind a dialog.
- Safe draws in two tabs at once, and a Draw during and after a pause.
- Thirteen odd or edge links, Back after leaving a farm, full storage, a save of 10,000 moves, and a flat-40 game tried again.
- All three neighbors on 1,000 farms, as native code. Every game ended, with no order open.

### For the owner to decide

README.md allows each of these, but they could hurt a player. Each was seen in the page.

1. **A double click on Draw can ruin a crop that showed no risk.** On farm 15, sow the first four packets in order, and double-click Mill Field's Draw at "Risk 0 in 10". Both cards are moths, and the cabbages are lost before the new risk can be read. Should a player's own bite bring a pause too?
2. **"Draw while it's safe" can cost an order that was as good as filled.** On farm 1519, take the first order, and play plainly (sow the first four packets in order, draw to the first bite, harvest) up to Chapel Field in year 4. After seven draws there, it says "Harvesting now would fill the year 4 order". Safe draws then take the harvest from 17 to 15. Harvesting that fails the order with 31 of 32, for −4 in place of +50. Should safe draws stop once a harvest would fill an order?
3. **A killed browser loses its last moves, and doesn't say so.** Killed ten seconds after year 1 was played, it reopened at the start of year 1. Is that acceptable?
4. **A save from a newer version of the page is replaced at the first move.** With an unknown version in a five-year save, the page warned, dealt a new farm, and saved over it at the first packet. The text is kept under "farm.unread", but the page offers no way back to it. This would follow a rollback. Should such a game be recoverable?
5. **A challenge from a flat-40 game isn't like for like.** Its link holds only the farm, so the friend's near misses cost less than the sender's did. Should the challenge say so?

### What's called proved

In a scratch copy, all 115 claims were still proved with both of these slips made. README.md now says that the two jobs are only tested. The committed program does both correctly.

- Giving an order back left it taken. The claims say when the move is allowed, and that no other move does it, but not that it works.
- The score left out Home Field's harvests. Its claim uses the same total as the code, and that total has no claim.

## 2027-01-08, second review, at c3e7fd1

**No bug was found.** This looked where the review above didn't, and its five questions still stand.

### What was tried

The built page was tried in Chromium only, with touch emulated.

- 72 whole games at five widths from 360 to 1366, many of them repeating crops on purpose. All 17,280 forecasts agreed with a separate calculation, on large decks too. So did "Repeat!", next year's seed, each order's crop, size and packets, the charts' descriptions and the ledger's rows. A player's own draw never moved that field's Draw.
- The ledger's sorting by each column both ways, its search, a filter set from page 2, hiding its columns, and typing the game's keys in it during a summer.
- 28 springs in year 10 with two orders, picked from 400 farms for their long lists of cards and large decks. All fit 1366 by 768 and 390 by 800, with at least 4 pixels to spare.
- Dragging by mouse and finger, slow taps, clicks that slip, and Escape, sowing or planting by key during a drag.
- Screens from 320 by 568 to a tablet's, a phone on its side, dark mode, forced colors and 24-pixel text. Caps Lock, the number pad, and French and Russian keys.
- Blocked storage, which the page warns of. Leaving during safe draws, and coming Back after another tab had played on. Double clicks on the results' two buttons that start a farm, and the challenge's copied text.

### For the owner to decide

Each was seen in the page. None loses a game or gives a wrong figure.

1. **A packet that's dropped on the orders can be planted in the field behind them.** At 768 by 1024, open farm 28's year 4 and scroll to the foot, so that the orders stay at the top. Drag the second packet onto the new order, and it's planted in Oak Field. It can be taken back. Should that count as a miss?
2. **A finger can't open a tooltip.** At 390 by 800, neither a tap nor a long press shows one for a chart's year or for next year's seed. So a phone doesn't name next year's crops, or give a past year's count of each pest, since the ledger has only their total. Should a tap show them?
3. **Spring is awkward on a phone that's on its side.** At 844 by 390, in farm 28's year 4, the packets are some 700 pixels below Home Field's slot. A held packet's changes and the field's forecast can't be seen together. README.md promises only 390 by 800. Should this fit too?
4. **Large text cuts off a packet's last line.** With the browser's text at 24 pixels, at 1366 by 768 or 390 by 800, "−1 of each other pest" runs under the next packet or off the screen. Should it wrap?
5. **The letter keys do nothing on a Russian layout.** The key in Q's place picked no packet. Should keys go by their place when they have no Latin letter?
