header {
  display: flex;
  flex-wrap: wrap;
  align-items: center;
  gap: 8px 20px;
  padding-bottom: 10px;
  border-bottom: 1px solid var(--rule);
}

hgroup { display: block; margin: 0 auto 0 0 }
h1 { margin: 0; font-size: 1.6rem; line-height: 1.1 }
hgroup p { margin: 0; font-size: 0.8rem; color: var(--muted-foreground) }

.years {
  display: grid;
  flex: 0 1 26rem;
  grid-template-columns: repeat(12, minmax(0, 1fr));
  gap: 3px;
  margin: 0;
  padding: 0;
  list-style: none;
}

.years li {
  display: grid;
  align-content: start;
  height: 38px;
  margin: 0;
  padding-top: 2px;
  border: 1px solid var(--rule);
  border-radius: 6px;
  font-size: 0.85rem;
  line-height: 1.25;
  text-align: center;
}

.years small { font-size: 0.65rem }
.years .begun { border-color: transparent; background: #efd58a; color: var(--ink) }
.years .begun small { color: inherit }
.years [aria-current=step] { background: var(--primary); color: var(--primary-foreground) }

.barn { display: grid; min-width: 3rem; margin: 0; line-height: 1; text-align: center }
.barn strong { font: bold 1.8rem/1 var(--font-heading) }

/* compact: The years get a line of their own. */
@media (max-width: 1100px) {
  header { column-gap: 8px }
  .years { flex-basis: 100%; order: 1 }
}

/* phone: The title, the score and the buttons shrink to share one line. */
@media (max-width: 560px) {
  h1 { font-size: 1.1rem }
  .barn strong { font-size: 1.3rem }
  .years li { height: 33px; font-size: 0.75rem }
}
