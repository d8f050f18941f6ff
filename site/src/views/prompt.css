.prompt { display: flex; flex-wrap: wrap; align-items: center; gap: 8px 24px }

p[role=status] { display: grid; flex: 1; margin: 0 }
strong { font: bold 1.3rem/1.25 var(--font-heading) }
.advice { color: var(--muted-foreground); line-height: 1.3 }

.coming { display: flex; align-items: center; gap: 5px; color: var(--muted-foreground) }
.coming small { margin-right: 4px }
.coming :global(.portrait) { width: 40px; overflow: visible }

.sun {
  fill: #ffc61a;
  stroke: #d98a00;
  stroke-width: 7;
  stroke-dasharray: 2 2.4;
  paint-order: stroke;
}

button { min-width: 11.5rem; min-height: 44px; font-size: 1rem }

/* two-row: Next year's seed gets a line of its own, at the top. */
@media (max-width: 900px) {
  .prompt { --seed-size: 30px; row-gap: 12px }
  .coming { flex-basis: 100%; order: -1 }
  .coming :global(.portrait) { width: var(--seed-size) }
}

/* pinned: The button and the orders stay in reach above the fields. */
@media (max-width: 900px) and (min-height: 600px) {
  .prompt {
    position: sticky;
    top: 0;
    z-index: 2;
    margin: -6px -10px;
    padding: 6px 10px 4px;
    background: var(--background);
  }

  /* Next year's seed scrolls away, and so do the 8 pixels that a phone has below it. */
  .prompt:has(.coming) { top: calc(-1 * (var(--seed-size) + 8px)) }
}

/* phone: The button narrows, to leave the advice room beside it. */
@media (max-width: 560px) {
  .prompt { gap: 8px }
  strong { font-size: 1.1rem }

  /* The fields would jump as the advice changed, if it didn't keep room for three lines. */
  .advice { min-height: 3lh; font-size: 0.82rem }
  button { width: 7rem; min-width: 0; font-size: 0.9rem; line-height: 1.15; white-space: normal }
}
