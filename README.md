# Four Fields, Four Decks

This is a farming game for a gardener or a strategy player, and it runs in a web page. Each of your four fields is a deck of nutrients, weeds and pests, and every crop changes the cards that the next crop will draw. You have twelve years to grow more bushels than three computer neighbors do on the same farm.

## Play a year

Start the game with `stet run`, which needs Node 22.15 or later. Then open http://127.0.0.1:8080/?farm=10.

1. **In spring, you plant.** Click or drag the first four seed packets into Home, Oak, Mill and Chapel Field, in that order, and press "Sow the fields".
2. **In summer, you draw.** Press "Draw while it's safe", and each field draws until its crop is bitten. Oak Field then says "Risk 2 in 13" and "One more snail ruins it.", and offers "Harvest 12".
3. **Push your luck.** Press Draw once in Oak Field, and it says "The snails got the pumpkins." Press Draw twice in Mill Field, and its offer rises from "Harvest 8" to "Harvest 16".
4. **In autumn, the soil has changed.** Harvest the three crops that are left, and the page says "This year brought in 24 bushels." Home Field began with 9 nutrients, and its wheat has left "7 nutrients, 3 weeds, 3 mice". Press "Next year" to go on.

The Rules button lists the keys, and the Almanac has your records so far.

## The rules

### Crops and soil

- Each spring offers five packets, and you give four of them a field each. Clover is always among them. One offered crop has a good year, and earns a bushel more for each nutrient.
- A planted field shows the deck that its crop will leave. While you hold a packet, every field shows its deck as it stands.
- Sowing a crop adds two of its own pest. Last year's pests are still there, so repeating a crop breeds them.
- When a crop ends, its drawn cards go back and its packet's other changes are made, even if it was ruined or drew nothing. Wheat removes nutrients, clover adds them, and every crop removes one of each other pest. A removal stops when there are none left.

### Drawing

- Nutrients add bushels and weeds cost them, but a harvest is never below zero. While the weeds are ahead, the field says how many bushels there are to make up.
- A crop's own pest bites it. It survives one bite, so its risk is zero until then. A second bite ruins it, and it yields nothing. Other crops' pests are harmless.
- After any bite, that field's Draw looks unavailable for 0.7 seconds, and drops any click or key. The pause goes by the device's clock, so it holds in other tabs, after a reload, and even for the next crop. Quick draws that don't bite all count.
- "Draw while it's safe" never ruins a crop, though it may turn up a weed. It stops in a field for one of three reasons, and the field gives the first that applies. Your own Draw still works.
  1. No nutrients are left.
  2. The crop has been bitten.
  3. That field's harvest alone would fill an order that's due this year, and a weed in its pile would leave the order short.

### Market orders

- An order is posted in the spring of years 2, 4, 6, 8 and 10, and runs for that year and the next two. You may take it or give it back until you sow that first spring. One that you don't take goes, and costs nothing.
- It asks for the crop that has its good year in the order's last year. Its size is four times the bushels per nutrient of all that crop's packets in the three years, counting any good year's bonus.
- While an order is taken and open, its crop's packets are marked "Wanted", and each harvest of that crop counts toward it at once. If there are two such orders, the one due sooner gets what it needs, and the other gets the rest. Nothing is kept for later orders.
- A filled order pays 50 bushels at once. One that's still short when its last year's fourth crop is in or lost fails, and costs 4 for each bushel short, and 40 at most. Its terms say so before you take it. If it fails, its announcement and the Almanac's Orders tab say what it cost.

### The score and the neighbors

- Your score is your harvests, plus pay, less penalties. It can go below zero, and then has no bar in the ranking. The years' figures, the charts and the forecasts count only harvests.
- The results rank you against the neighbors, and then chart each field's yields above the makeup of its soil. The Orders tab lists everyone's orders there, but only yours during a game.
- The neighbors play by your rules, and see only what a player could. Tilly takes no orders and Hal takes them all, and neither farms any differently for it. Mabel chooses hers, and plants and draws for them, weighing every failure as if it cost 40.

### Saves and links

- The game is saved in the browser's local storage from your first move. Until then, reloading a first visit deals another farm. If a save can't be read, the page says so and deals a new farm.
- A tab that's out of date only catches up. Its move is dropped, and it erases no game that it hasn't shown.
- A link such as `/?farm=10` gives a friend the same farm, and a link to the farm that you're playing carries on with your game. Any other farm's link asks before it erases a game, from its first packet to its results, and so does New farm. The two buttons on the results start a farm without asking.
- A new game gets today's rules, and a saved one keeps its own to the end, as do its neighbors. A save that names no version has no orders. In one whose version is `with_orders`, every failed order costs 40, and its terms and Rules say so.

### Controls and screens

- A double click or tap counts once on "Sow the fields", on a field's slot and on an order's button. Each press of a key counts.
- A dragged packet is planted only where a field is in view. If it's dropped on anything else, even something that covers a field, nothing changes.
- A tap by a finger or a pen on a chart's year, or on next year's seed, shows its tooltip until the next tap, key or scroll.
- Spring fits a laptop's screen of 1366 by 768, where the orders take their room from the pictures, and a deck of over 30 cards is drawn smaller.
- It also fits a phone's of 390 by 800. There a deck shows just its counts, the orders stay at the top as the page scrolls, and a tap on one shows its terms.
- From 360 pixels wide up, the five packets are side by side. Below 1024, or 1264 with 24-pixel text, they're shortened, and show their rates and changes only while they're held. All of that print can be read with text of up to 24 pixels, though you may have to scroll down. A shortened packet's name and tags grow only as far as they fit.

## Limits

- A browser that's killed can lose its last moves, up to a minute of them, without saying so.
- One of two tabs that move at the same instant can lose its move.
- An older version of the page needn't read a newer one's save, or bring it back.
- A challenge always gives the friend today's rules, whichever the sender played by.
- Spring may scroll down on a tablet, or on a phone that's on its side.
- The letter keys need a keyboard with Latin letters.
- The game is written in Stet, whose pages are experimental, and it has only been tried in Chromium.

## What must always hold

The proofs cover any move in any game, provided that no total overflows, and a game's totals are far too small for that. They stop at the rules. That a button makes the right move, and that the page shows what the rules worked out, is only tested. So is anything that isn't called proved below.

**A field's deck changes only by what's printed on its crops.** It's proved that each field is sown once a year with its planned packet, that its deck changes by just that crop's figures, and that no move rewrites its history or loses a card. The figures themselves, and the packets' words for them, are only tested.

**The risk is the exact share of the remaining cards that would ruin this crop, and other crops' pests never count.** That's proved, and so is that a crop is lost only to a second of its own pest, drawn at a risk above zero. The percentage is proved to be within half a point. That each card is as likely as another is only tested, by counts that could miss a slight bias.

**Safe draws never ruin a crop, or leave a field short of a due order that its harvest would have filled.** Both are proved for a whole round of draws, and so is that they stop for just the three reasons above. Which reason a field gives is only tested.

**No draw is made in a field within 0.7 seconds of a bite there.** It's proved that any bite starts the pause and nothing else does, and that it lasts just that long and holds back only that field's draws. The compiler checks that only `play_together` and the two functions that start a farm can save. That `play_together` applies the pause is only tested.

**A harvested bushel counts toward one order at most, and only toward a taken order for its own crop, within that order's years.** That's proved, and so is that each order gets its share at once. An order's crop, size and counts of packets are only tested.

**Every taken order is filled or failed just once, and a failed one is charged just once, by its terms, and never more than 40.** That's proved, and so is when an order may be taken or given back. There's a gap here: that it really is taken or given back when the player asks is only tested.

**The score is always the harvests, plus 50 for each filled order, less what each failed one cost.** That sum is proved, as is what a crop is worth, and that only a harvest changes its field's total. There's a gap here too: adding the four fields' harvests together is only tested.

**No move crashes the rules, and one that isn't allowed changes nothing.** That's proved, and so is that each move is allowed just in its season.

**The neighbors never look ahead.** It's proved that one who's choosing a move never looks up the next card, another year's packets or an order that isn't posted yet. How well they play is only tested.

**A game is never erased unseen.** The compiler checks that nothing saves but `save_over`. That it refuses a tab which is out of date, and that the page asks before it leaves a farm, are only tested.

**A saved game reopens with the crops, cards and bushels that it had.** This is only tested. A save is replayed from its farm's number and its moves, so rules/replay.tests has fingerprints of every farm's luck, of whole games and of the neighbors' play, and old_saves.tests opens real saves. If one of these fails, players' games have changed, so don't replace its fingerprint or its expected results.

## The code and the tests

Run `stet prove` for the proofs, and `stet test --scripts` for the tests, which need Chromium and Python. Paths here are in site/src unless they say otherwise.

| Where | What it holds |
|-|-|
| rules/ | This is the game as plain values, with its claims. Read crops, soil and planting first, then orders and market, and then game. |
| rules/promises.stet | This states the harms that no move may do. |
| rules/versions.stet | This lists the versions of the rules, and names today's. |
| session.stet | This holds the game that's being played, and saves it. |
| app.stet, views/, art/ | These are the page and its drawings. Each view's style sheet is beside it. |
| site/layouts.css | This names the layouts, and makes room for the orders. |
| *.tests | Tests sit beside what they test. Those of the whole page are at the top. |
| testing/ | These are the tests' shared helpers, for lists of moves, opening a game, clicks, reading the page and screens. |
| audit.tests | This plays whole games, and checks every deck and risk by nothing but the page's words. |
| rules/market.tests | This compares the orders and the score with a slow model, over a thousand random games. |
| test/, at the project's top | These scripts check that packets can be read with large text, and that each media query names its layout. |

A claim, a slow model or the audit may look like a copy of the code that it checks. Keep them apart, so that one slip can't change both.

The page uses Stet's look, icons, dialog, tabs, the menus' popover, toasts, tooltips, shortcuts, data_table and sortable/dragging. Those tooltips don't open for a finger, so views/tips.stet shows a tapped one in Stet's floating panel. The page leaves out sortable's lists and boards, since a packet goes into a slot and isn't put in order. It leaves out the shortcuts' help sheet too, which would list each field's keys on separate rows, and only for the current season.
