.field {
  --cards-across: 8;
  position: relative;
  display: flex;
  flex-direction: column;
  min-width: 0;
  overflow: hidden;
  border-radius: 14px;
  background: var(--earth);
  color: var(--cream);
  box-shadow: 0 2px 8px #2e211530;
}

h2 { position: absolute; top: 8px; left: 12px; margin: 0; font-size: 1.15rem; color: var(--ink) }

.crop {
  position: absolute;
  top: 35px;
  left: 10px;
  margin: 0;
  padding: 0 7px;
  border-radius: 9px;
  background: var(--tone);
  color: var(--ink);
  font-size: 0.75rem;
}

.underground { display: flex; flex: 1; flex-direction: column; gap: 10px; padding: 6px 12px 12px }

/* short laptop: Smaller cards take fewer rows. */
@media (min-width: 1101px) and (max-height: 780px) {
  .field { --cards-across: 10 }
}

/* phone: A field is half the screen wide, so it has fewer cards across and thinner margins. */
@media (max-width: 560px) {
  .field { --cards-across: 7 }
  h2 { top: 4px; left: 8px; font-size: 0.95rem }
  .crop { top: 25px; left: 4px; padding: 0 4px; font-size: 0.65rem }
  .underground { gap: 8px; padding: 4px 8px 10px }
  :global([data-phase=planning]) .underground { gap: 5px; padding: 5px 6px }
}
