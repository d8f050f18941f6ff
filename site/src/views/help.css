p { max-width: none }

.seasons, .keys {
  display: grid;
  grid-template-columns: repeat(auto-fit, minmax(14rem, 1fr));
  gap: 12px;
}

.seasons div {
  padding: 14px;
  border: 1px solid var(--rule);
  border-radius: 12px;
  background: var(--sheet);
}

.seasons p { margin: 0 }
.market p { margin: 6px 0 0 }
h3 { margin: 0 0 4px; font-size: 1.2rem }

.pests {
  display: flex;
  flex-wrap: wrap;
  justify-content: space-around;
  gap: 12px;
  padding: 0;
  list-style: none;
}

.pests li {
  display: grid;
  grid-template-columns: 64px 64px;
  align-items: center;
  gap: 4px;
  margin: 0;
}

.pests li > :first-child { justify-self: end }
.pests :global(.face) { width: 33px }
.pests small { grid-column: 1 / -1; text-align: center }

.keys div { display: block }
dt { display: flex; gap: 3px }
dd { margin: 4px 0 0; font-size: 0.85rem }

/* touch phone: The list of keys is no use without a keyboard. */
@media (hover: none) and (max-width: 560px) {
  .keys { display: none }
}
