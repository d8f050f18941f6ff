# Reviews

## 2027-01-08, at fbfa78a

**No bug was found.**

### What was tried

The page was tried in Chromium only.

- 44 random whole games, with some reloads, at 1366 by 768 and 390 by 800, drawn from both penalties. A separate model read only the page, and checked the decks, risk, harvest, orders and score at some 14,600 choices. All agreed, and every spring's packets fit the screen.
- Double clicks and taps on Harvest, "See the results" and the dialogs' Stay and Close. Enter held down, keys with Ctrl, Alt or Meta, and keys behind a dialog.
- Safe draws in two tabs at once, and a Draw during and after a pause.
- Thirteen odd or edge links, Back after leaving a farm, full storage, a save of 10,000 moves, and a flat-40 game tried again.
- All three neighbors on 1,000 farms, as native code. Every game ended, with no order open.

### For the owner to decide

README.md allows each of these, but they could hurt a player. Each was seen in the page.

1. **A double click on Draw can ruin a crop that showed no risk.** On farm 15, sow the first four packets in order, and double-click Mill Field's Draw at "Risk 0 in 10". Both cards are moths, and the cabbages are lost before the new risk can be read. Should a player's own bite bring a pause too?
2. **"Draw while it's safe" can cost an order that was as good as filled.** On farm 1519, take the first order, and play plainly (sow the first four packets in order, draw to the first bite, harvest) up to Chapel Field in year 4. After seven draws there, it says "Harvesting now would fill the year 4 order". Safe draws then take the harvest from 17 to 15. Harvesting that fails the order with 31 of 32, for −4 in place of +50. Should safe draws stop once a harvest would fill an order?
3. **A killed browser loses its last moves, and doesn't say so.** Killed ten seconds after year 1 was played, it reopened at the start of year 1. Is that acceptable?
4. **A save from a newer version of the page is replaced at the first move.** With an unknown version in a five-year save, the page warned, dealt a new farm, and saved over it at the first packet. The text is kept under "farm.unread", but the page offers no way back to it. This would follow a rollback. Should such a game be recoverable?
5. **A challenge from a flat-40 game isn't like for like.** Its link holds only the farm, so the friend's near misses cost less than the sender's did. Should the challenge say so?

### What's called proved

In a scratch copy, all 115 claims were still proved with both of these slips made. README.md now says that the two jobs are only tested. The committed program does both correctly.

- Giving an order back left it taken. The claims say when the move is allowed, and that no other move does it, but not that it works.
- The score left out Home Field's harvests. Its claim uses the same total as the code, and that total has no claim.
