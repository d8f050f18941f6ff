# Four Fields, Four Decks

A deck-building farm in a web page. Each field is its own deck of nutrients, weeds and pests, and every crop changes the cards that the next crop will draw. Grow as many bushels as you can in twelve years.

    stet run     # serves it at http://127.0.0.1:8080, with Node 22.15 or later
    stet test    # some tests need Chromium, and --scripts needs Python too
    stet prove

It's written in Stet, whose pages are experimental. It has only been tried in Chromium.

## How to play

1. **Spring.** Click or drag four of the five seed packets into the fields, and sow them. Sowing a crop adds two of its own pest.
2. **Summer.** Draw from each field, or harvest it. Nutrients add bushels and weeds cost them. A crop survives one of its own pest, and the second ruins it.
3. **Autumn.** The drawn cards go back, and the packet's other changes are made. Wheat removes nutrients, clover adds them, and every crop starves one of each other pest.

At the end, a chart shows each field's yields above the makeup of its soil, and you're ranked against three computer neighbors who had the same farm. The game is saved in the browser, and a link such as `/?farm=10` gives a friend the same farm. The Rules button lists the keys.

### Market orders

- An order is posted in the spring of years 2, 4, 6, 8 and 10, and runs for that year and the next two. Until that spring's fields are sown, you may take it or give it back, by its button or the A key. One that isn't taken goes, and costs nothing.
- It's for the crop that has its good year in the order's last year. Its size is four times the bushels per nutrient, with any good year's bonus, of all that crop's packets in its three years.
- A harvest counts at once toward the taken, open order for its crop. If there are two, the one due sooner gets what it needs, and the other gets the rest. Nothing is kept for later orders, and a ruined crop gives nothing.
- "Draw while it's safe" skips a field while its harvest would fill an order that's due this year, and a weed in its pile would leave that order short. The field says so, and your own Draw still works. Each field is judged by its own harvest alone, and an order that's due later stops nothing.
- A filled order pays 50 bushels at once. One that's still short when its last year's fourth crop is in or lost fails. It costs 4 for each bushel that it's short, and 40 at most, so 1 short costs 4, 9 short costs 36, and 10 or more costs 40.
- An order's terms give that rule before it's taken. If it fails, its announcement and its line in the Orders tab say what it cost.
- Your score is all your harvests, plus pay, less penalties, and can go below zero. The years' figures, the charts and the forecasts count only harvests.
- Tilly takes no orders and Hal takes them all, and neither farms any differently for it. Mabel chooses hers, and plants and draws for them, by what a player could see. They pay by the same rule as you, though Mabel weighs every failure as if it cost 40.
- During a game, the Almanac's Orders tab lists only your orders. On the results it lists everyone's, and the charts come straight after the ranking.

### What was left open

The brief and the tickets left these open, so they were decided here:

- Since the first pest is survived, the risk is zero until one has been drawn.
- When a crop is bitten, whoever drew the card, that field's Draw looks unavailable for 0.7 seconds, and drops any click or key. That holds in other tabs and after a reload too, by the device's clock. The bite that ruins a crop holds its field as well, should the next be sown that soon. Quick draws that don't bite all count.
- A "safe" draw can't ruin the crop, but it can turn up a weed and lower the harvest. A field that has been bitten, or has no nutrients left, gives that as its reason for stopping, even if an order is at stake too.
- A double click or tap on "Sow the fields", on a field's slot or on an order's button counts once. Each press of a key counts.
- A dragged packet is planted only where a field is in view. Dropped on anything else, even something that covers a field, it's put down and nothing changes.
- A crop is wanted, and its packets are marked, while an order for it is taken and open. An order that's only posted marks none.
- A ruined crop, or one that's harvested with no draws, changes the soil like any other.
- A removal takes as many cards as there are, and a harvest is never below zero. While weeds have cost more than nutrients have earned, the field says how many bushels there are to make up.
- Every sowing adds two pests, so repeating needs no rule of its own. Last year's pests are still there when the next two are sown.
- Clover is offered every year, and one offered crop has a good year, worth a bushel more per nutrient.
- A planted field shows the deck that its crop will leave. While a packet is held, every field shows its deck as it stands.
- On a phone, spring fits a screen of 390 by 800. A deck shows just its counts, a packet shows its rates and changes while it's held, and a tap on an order shows its pay, penalty and packets. The orders stay at the top as the page scrolls.
- From 360 pixels wide up, all five packets are side by side. Below 1024 they're shortened as on a phone, and with 24-pixel text that's below 1264. With text up to that size, all of a packet's print can be read while it's held, though the page may scroll down for it. A shortened packet's name and tags grow only as far as they fit.
- Spring fits 1366 by 768 too. The orders take their room from the pictures, and a deck of over 30 cards is drawn smaller.
- A tap by a finger or a pen on a chart's year, or on next year's seed, shows its tooltip until the next tap, key or scroll.
- In the ranking, a score below zero has no bar.
- A link or New farm asks before it erases a game, from its first packet to its results. The two buttons on the results start a farm without asking.
- A first visit's farm is saved at the first move, so until then a reload deals another. If a save can't be read, the page says so and deals a new farm.
- Saves stay in the browser's local storage. One of two tabs that move at the same instant can lose its move.
- A save must outlast a change of the rules. It's replayed from the farm's number and its moves, by the version of the rules that it was started with. A save that has no version is from before orders, so it has none to its end, even if it had no moves, and its neighbors score what they did. Every game that's started now has orders, and near misses that cost less. A link to the farm that's being played starts no game, and carries on with that one.
- A game that was saved when every failed order cost 40 keeps that flat penalty to its end, since that's what its terms said. That goes for its later orders and its neighbors too, so its score and ranking don't change. Its terms and Rules still give the 40.

### Limits

- A browser that's killed can lose its last moves, up to a minute of them, without saying so.
- An older version of the page needn't read a newer one's save, or bring it back.
- A challenge always gives the friend today's rules, whichever the sender played by.
- Spring may scroll down on a tablet, or on a phone that's on its side.
- The letter keys need a keyboard with Latin letters.

## The rules that it keeps

The page makes every move through `Game.play`, and the proofs cover any move in any game. They assume that no total overflows, and a game's totals are far too small for that.

**A field's deck changes only by what's printed on its crops.** These are proved:

- When a crop is sown, and again when it's harvested or ruined, the count of each kind of card changes by just the crop's figures in `Crop.printed`, stopping at zero.
- Each deck in a field's history, which the chart is drawn from, follows from the one before in that way. No move rewrites that history.
- Each field has just one crop a year, so no crop's changes are skipped or made twice.
- A field is sown with the packet that was planned for it. A draw or a harvest leaves the other fields as they were, and planning or ending a year changes no field.
- Drawing never makes or loses a card.
- Wheat leaves fewer nutrients if there were any, and clover leaves more. A crop that follows itself faces more of its own pest than it did the year before.

**The risk is the exact share of the remaining cards that would ruin this crop, and other crops' pests never count.** These are proved:

- A risk of 2 in 9 means that nine cards are left, and just two of them would ruin the crop. A draw takes one of the nine. After any of the other seven, the crop is still growing, and keeps all that it had drawn, including any bite.
- Only the crop's own pests are counted. After another crop's pest, the crop is still growing, is worth the same, and has as many cards to fear as before, in a pile that's one smaller.
- A crop is lost only to a second of its own pest, drawn from its own field at a risk above zero.
- A round of "Draw while it's safe" leaves every crop growing. It draws once in each field that has no risk and a nutrient left, unless a weed there would cost an order that's due, and in no other.

**Safe draws never leave a field short of an order that's due this year, once its harvest would fill it.** That's proved for a whole round of them. It's proved too that an order stops them just when the conditions under Market orders hold. That the field says why is only tested.

These are proved too:

- A crop is worth its nutrients less its weeds, at its crop's rates and with any good year's bonus. It's never worth less than nothing, and a ruined crop is worth nothing.
- A harvest adds just that to its field's total, and no other move changes the total.
- The bushels to make up are just what the weeds have cost beyond what the nutrients have earned.
- A new game starts in the first spring of the farm that was asked for, with nothing planned.
- A plan holds just the packets that were placed that spring, and never one packet in two fields.
- Each move is allowed just in its season. A year ends only by the player's move, once all four crops are in or lost, and the twelfth ends the game.
- A move that isn't allowed changes nothing, and no move makes the rules crash.

**A harvested bushel counts toward one order at most, and only toward a taken order for its own crop, within that order's years.** These are proved:

- A move gives the orders, between them, no more than it harvests, and takes nothing from any of them.
- An order gains bushels only while it's taken and open, in its three years, and from a harvest of its own crop.
- If two orders want a harvest, the one due sooner gets what it needs, and the other gets what it needs of the rest. Even the last harvest before an order is due counts toward it.

**Every taken order is filled or failed just once, and the score is always the harvests, plus 50 for each filled, less what each failed one cost.** These are proved:

- The score is the total harvested, plus that pay, less those costs. Adding the four fields' harvests into that total is only tested.
- Orders are posted in years 2, 4, 6, 8 and 10, and never in a game from before orders.
- Taking an order or giving it back is allowed just until that spring's fields are sown, and no other move does either. That an order really is taken or given back when the player asks is only tested.
- An order is filled just when it has its whole size. One that's taken and short has failed just when its last year's four crops are in or lost, so none is open at the end.
- An order's terms never change, and once it's passed, filled or failed, it stays so.

**A failed order is charged just once, and costs what its terms said, never more than 40.** These are proved:

- It costs 4 for each bushel short and 40 at most, or just 40 if its terms have the flat penalty. An order that hasn't failed costs nothing.
- In a game that was started with the flat penalty, every order has it, and in any other game none does.
- It's charged by the move that fails it, and no other move adds to that or gives any back.
- On the same terms, bringing in more never costs more.

That the page's words for those terms match them is only tested, and so are each order's crop, size and counts of packets. site/src/rules/market.tests compares the orders' progress, their costs and the score with a slow model, after every move of a thousand random games under each penalty.

It's proved that a neighbor who's choosing a move never looks up the next card, another year's packets or an order that isn't posted yet. How well they play is only tested. Over farms 1 to 200, Mabel averages 600, against 570 without orders.

**No draw is made in a field within 0.7 seconds of any bite there.** The rule for the pause is proved: any draw of a crop's own pest starts it and no other move does, it lasts just that long, holds back only draws, and leaves the other fields as they were. The compiler checks that only `play_together` and the two functions that start a farm can save. That `play_together` applies the rule is only tested. site/src/pausing.tests tries it with clicks, keys, reloads and two tabs.

**A saved game reopens with the crops, cards and bushels that it had.** This is tested, and not proved:

- site/src/rules/replay.tests has fingerprints of every offer, and of the place in the pile that every draw takes, on all 99,999 farms. Another covers a thousand whole games, with every crop and kind of move in the fields, both without orders and with all of them taken. Others cover how each neighbor plays 200 farms, without orders and under each penalty. These run as native code.
- site/src/old_saves.tests opens saves from earlier versions in the page itself.

If one of these fails, players' games have changed, so don't replace its fingerprint or its expected results.

**The proofs stop at the rules.** They don't say that a button makes the right move, that the page shows what the rules worked out, or that the random numbers are good. Those are only tested, as is everything else:

- **That the packets' words, the decks and the displayed risk match the rules.** site/src/audit.tests plays three farms for twelve years each, and checks all four fields after every draw or harvest that it clicks, using only what's on the page. Between them, they sow all five packets and all six crops, use the safe draws, and reach a pile's last card and the largest deck. The percentage is proved to be within half a point of the exact share, but its text and its "≈" are only tested.
- **That the draws are fair,** which is what makes the risk a true chance. site/src/rules/fairness.tests counts single draws from piles of 1 to 80 cards, runs of draws from one pile, and pairs from different fields, years and farms. It also compares the ruins in 150 games with their risks. Such counts could miss a slight bias. What's proved is that a draw takes the card that the farm's random numbers pick, and that `draw_stream`, which says which of those numbers to use, never gives two of a farm's draws, or a draw and an offer, the same answer.
- **That a tab which is out of date only catches up.** Its moves are dropped, including a round of safe draws, and it erases no game that it hasn't shown. The compiler checks that nothing saves but `save_over`, which makes that comparison.
- **That a link or New farm asks before it erases a game.**
- **That an old save opens by its own rules, without orders or with the flat penalty, and that every way to start a game gives it today's.**
- The figures in `Crop.printed`, each crop's rates, the offers, the totals, the charts and the ledger.
- The forecast of a crop's average yield, which is compared with trying every draw on small decks.
- What the page says of each order, and whose orders it lists.
- Links, keys, double clicks, dragging, the layout on a phone, a tablet and a laptop, and that Tab and a tap reach each tooltip.
- That every word on a held packet can be read, at many widths and sizes of text. test/packets.py checks that in the built page.

## The code

| In site/src | |
|-|-|
| rules/ | The game as plain values, with its claims. Start with crops, soil and planting, and then orders and market. promises.stet has the harms that no move may do |
| session.stet | The state, and how it's saved |
| views/, art/ | The page, and its SVG drawings |

The page uses Stet's look, icons, dialog, tabs, the menus' popover, toasts, tooltips, shortcuts, data_table and sortable/dragging. Those tooltips don't open for a finger, so views/tips.stet shows a tapped one in Stet's floating panel. It leaves out sortable's lists and boards, since a packet goes into a slot that holds one and isn't put in order. It leaves out the shortcuts' help sheet too, which would list each field's keys on separate rows, and only for the current season.
