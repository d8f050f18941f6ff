.face {
  display: block;
  width: 100%;
  aspect-ratio: 3 / 4;
  border-radius: 14% / 10.5%;
  background: var(--tone);
  color: var(--ink);
  box-shadow: inset 0 0 0 1.5px #ffffff70, 0 1px 2px #0007;
}

.spread {
  display: grid;
  grid-template-columns: repeat(var(--cards-across), 1fr);
  gap: 4px;
}

.makeup { margin: 6px 0 0; font-size: 0.8rem; line-height: 1.3; color: var(--straw) }
