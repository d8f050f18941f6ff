.orders { display: flex; flex-basis: 100%; gap: 12px; margin: 0; padding: 0; list-style: none }

.order {
  --mark: var(--earth);
  position: relative;
  display: flex;
  flex: 1 1 auto;
  align-items: center;
  gap: 12px;
  min-width: 0;
  min-height: 48px;
  margin: 0;
  padding: 3px 8px 5px;
  overflow: hidden;
  border: 2px solid var(--mark);
  border-radius: 10px;
  background: #fffaf0;
  color: var(--ink);
  font-size: 0.82rem;
  line-height: 1.35;
}

.posted { background: #ffd75e; animation: beckon 0.9s 3 }
.due { --mark: #a82a17; animation: beckon 0.9s 3 }
.filled { --mark: #35601f; background: #dff0c8; animation: settle 0.9s 2 }
.failed { --mark: #6b2417; background: #ffd9d0; animation: settle 0.9s 2 }

.order > :global(.portrait) { flex: none; width: 40px }

p { margin: 0 }

.gist {
  display: grid;
  flex: none;
  grid-template-columns: auto 1fr;
  column-gap: 6px;
  white-space: nowrap;
}

.gist strong { grid-area: 2 / 1 / 3 / 3; font: bold 1.1rem/1.25 var(--font-heading) }
.news { padding: 0 6px; border-radius: 5px; background: var(--mark); color: #fff }

.more { display: none; color: inherit }

.answer {
  flex: none;
  width: 8.5rem;
  min-height: 38px;
  margin-left: auto;
  padding: 0;
  border: 2px solid var(--earth);
  background: none;
  color: var(--ink);
  font-weight: 700;
}

.posted .answer { background: var(--earth); color: var(--cream) }

i { position: absolute; inset: auto auto 0 0; height: 4px; background: #5d9a38 }

@keyframes beckon { from { box-shadow: 0 0 var(--mark) } to { box-shadow: 0 0 0 9px transparent } }
@keyframes settle { 50% { box-shadow: 0 0 0 5px var(--mark) } }

/* compact: The small print is a tap away, anywhere on the order but its button. */
@media (max-width: 1100px) {
  .order > .terms { display: none }
  .more { position: static; display: flex; min-height: 0; margin-left: auto; padding: 0 }
  .more::after { content: ""; position: absolute; inset: 0 }
  .answer { position: relative; margin: 0 }
}

/* narrow: An order loses its picture and stacks its words, so that two still fit side by side. */
@media (max-width: 800px) {
  .orders { gap: 4px }
  .order { gap: 3px; padding: 2px 3px 4px; font-size: 0.72rem; line-height: 1.2 }
  .order > :global(.portrait) { display: none }
  .gist { display: flex; flex: 1; flex-direction: column; align-items: start; min-width: 0 }
  .gist strong { font-size: 0.8rem; white-space: normal }
  .more { align-self: end; width: 1rem; margin-left: calc(-1rem - 3px) }
  .answer { width: 3.4rem; font-size: 0.7rem; line-height: 1.15; white-space: normal }
}
