.face {
  display: block;
  width: 100%;
  aspect-ratio: 3 / 4;
  border-radius: 14% / 10.5%;
  background: var(--tone);
  color: var(--ink);
  box-shadow: inset 0 0 0 1.5px #ffffff70, 0 1px 2px #0007;
}

.spread {
  display: grid;
  grid-template-columns: repeat(var(--cards-across), 1fr);
  gap: 4px;
}

.makeup { margin: 6px 0 0; font-size: 0.8rem; line-height: 1.3; color: var(--straw) }

h3 {
  margin: 0 0 6px;
  font: 600 0.68rem/1.3 var(--font-sans);
  letter-spacing: 0.06em;
  text-transform: uppercase;
  color: var(--straw);
}

.alarming .face { outline: 2.5px solid var(--alarm); box-shadow: 0 0 12px 2px var(--alarm) }

.added, .removed { position: relative }

.added::after {
  content: "+";
  position: absolute;
  top: -4px;
  right: -3px;
  width: 14px;
  border-radius: 50%;
  background: #fff;
  color: var(--ink);
  font: bold 13px/14px var(--font-sans);
  text-align: center;
  box-shadow: 0 1px 2px #0008;
}

.added { animation: arrive 0.4s ease-out }
.removed .face { opacity: 0.3; transition: opacity 0.4s }

.removed::after {
  content: "";
  position: absolute;
  inset: 2px;
  background: linear-gradient(to top left, transparent 46%, var(--cream) 48% 52%, transparent 54%);
}

@keyframes arrive { from { opacity: 0; translate: 0 -16px } }

/* short laptop: A deck of over 30 cards is drawn 13 across, and one of over 52 is drawn 16 across.
   That keeps it to a few rows, so that spring's packets stay in view. */
@media (min-width: 1101px) and (max-height: 780px) {
  :global([data-phase=planning]) .spread:has(> :nth-child(31)) { --cards-across: 13 }
  :global([data-phase=planning]) .spread:has(> :nth-child(53)) { --cards-across: 16 }
}

/* phone: Spring shows just a deck's counts. They keep three lines, so the slots stay put. */
@media (max-width: 560px) {
  :global([data-phase=planning]) .spread { display: none }
  :global([data-phase=planning]) h3 { margin: 0; font-size: 0.65rem; letter-spacing: 0 }
  :global([data-phase=planning]) .makeup { min-height: 3lh; margin-top: 2px; font-size: 0.75rem }
}
