/* The page's layouts.

A rule outside any media query is for a large screen, with the four fields in one row. Each layout
below changes that, and several apply at once. A phone is also narrow, two-row and compact.

A media query can't be given a name that the build understands. So each view's sheet repeats the
query, under a comment that begins with its layout's name and says why. test/layouts.py checks them
against this list. To add a layout or move its edge, start here.

compact: (max-width: 1100px)
    The masthead and the orders no longer fit on their lines.
short packets: (max-width: 1023px), (max-width: 63.95em) and (max-width: 1263px)
    Five whole packets don't fit side by side. Large text moves that edge from 1024 up to 1264.
two-row: (max-width: 900px)
    The fields are two by two, as on a tablet.
pinned: (max-width: 900px) and (min-height: 600px)
    A two-row screen that's tall enough to keep the prompt and the packets in view as it scrolls.
narrow: (max-width: 800px)
    There's no room for two charts side by side, or for two orders with their pictures.
phone: (max-width: 560px)
    Everything is smaller, and spring has to fit 390 by 800 with no scrolling.
touch phone: (hover: none) and (max-width: 560px)
    A phone that has no mouse, and so probably no keyboard.
large-text phone: (max-width: 21em)
    A screen that's only a few words wide.

short: (max-height: 780px)
    A window of any width that has little height to spare.
tall desktop: (min-width: 1101px) and (min-height: 781px)
    Spring has height to spare, and uses it to keep the packets still.
laptop: (min-width: 1101px) and (max-height: 900px)
    Spring fits, but not with the orders as well. This overlaps the tall desktop.
short laptop: (min-width: 1101px) and (max-height: 780px)
    Spring has to fit 1366 by 768 with no scrolling, whatever the size of its decks.

Stet's look has an edge of its own, at 36rem, below which the toolbar shows only icons. */

/* Making room for the orders. All that gives way to them is here, whichever view it's in. The sizes
   were chosen by eye, and src/layouts.tests checks that the fullest springs still fit. */

/* laptop: The orders' row takes 60 pixels. The pictures give up 55, and the packets' flaps 22. */
@media (min-width: 1101px) and (max-height: 900px) {
  [data-phase=planning]:has(.orders) { --picture-height: 100px }
  main:has(.orders) .flap { padding-block: 3px }
  main:has(.orders) .flap .portrait { width: 42px; height: 42px }
}

/* phone: The pictures are cropped to the fields' names, and the gaps above the fields close up. */
@media (max-width: 560px) {
  [data-phase=planning]:has(.orders) { --picture-height: 28px }
  main:has(.orders) { gap: 8px; padding-top: 6px }
  main:has(.orders) > header { row-gap: 4px; padding-bottom: 5px }
  .prompt > .orders { margin-top: -4px }
}
