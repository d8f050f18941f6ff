# Four Fields, Four Decks

A deck-building farm in a web page. Each field is its own deck of nutrients, weeds and pests, and every crop changes the cards that the next crop will draw. Grow as many bushels as you can in twelve years.

    stet run     # serves it at http://127.0.0.1:8080, with Node 22.15 or later
    stet test    # some tests need Chromium
    stet prove

It's written in Stet, whose pages are experimental. It has only been tried in Chromium.

## How to play

1. **Spring.** Click or drag four of the five seed packets into the fields, and sow them. Sowing a crop adds two of its own pest.
2. **Summer.** Draw from each field, or harvest it. Nutrients add bushels and weeds cost them. A crop survives one of its own pest, and the second ruins it.
3. **Autumn.** The drawn cards go back, and the packet's other changes are made. Wheat removes nutrients, clover adds them, and every crop starves one of each other pest.

At the end, a chart shows each field's yields above the makeup of its soil, and you're ranked against three computer neighbors who had the same farm. The game is saved in the browser, and a link such as `/?farm=10` gives a friend the same farm. The Rules button lists the keys.

The brief left these open, so they were decided here:

- Since the first pest is survived, the risk is zero until one has been drawn.
- A ruined crop, or one that's harvested with no draws, changes the soil like any other.
- A removal takes as many cards as there are, and a harvest is never below zero.
- Repeating needs no rule of its own. Last year's pests are still there when the next two are sown.
- Clover is offered every year, and one offered crop has a good year, worth a bushel more per nutrient.

## The rules that it keeps

**A field's deck changes only by what's printed on its crops.** These are proved:

- Sowing and clearing change the count of each kind of card by just what `Crop.printed` gives, stopping at zero.
- Each deck in a field's history follows from the one before in that way, and no move rewrites that history.
- Drawing never makes or loses a card.
- Wheat leaves fewer nutrients if there were any, and clover leaves more. A crop that follows itself faces more of its own pest than it did the year before.

**The risk is the exact share of the remaining cards that would ruin this crop, and other crops' pests never count.** These are proved:

- The risk is a count out of all the cards left, and a draw ruins the crop just when its card is one of those counted. So a draw at no risk never ruins a crop.
- Only the crop's own pests are counted. Drawing another crop's pest doesn't bite, ruin or change the harvest.

It's also proved that a harvest adds just what the crop was worth, and that a plan never has one packet in two fields.

**Everything else is only tested,** including all that the page shows:

- That the packets' words and the displayed risk match those rules. site/src/audit.tests plays twelve years, and checks each deck and risk using only the words on the page.
- That each card is about as likely to be drawn as another.
- What a crop is worth, the order of the seasons, the offers, the totals, the charts and the ledger.
- The forecast of a crop's average yield, which is compared with trying every draw on small decks.
- The neighbors, saving, two tabs at once, links, keys and dragging.

## The code

| In site/src | |
|-|-|
| rules/ | The game as plain values, with its claims. Start with crops, soil and planting |
| session.stet | The state. A save is the farm's number and its moves, so changing a crop or the offers changes games that are already saved |
| views/, art/ | The page, and its SVG drawings |

The page uses Stet's look, icons, dialog, tabs, toasts, tooltips, shortcuts, data_table and sortable/dragging. It leaves out sortable's lists and boards, since a packet goes into a slot that holds one and isn't put in order. It leaves out the shortcuts' help sheet too, which would list each field's keys on separate rows, and only for the current season.
