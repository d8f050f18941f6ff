.results {
  display: grid;
  grid-template-columns: 1fr 1fr;
  align-items: center;
  gap: 20px 40px;
  padding: 22px 28px;
  border-radius: 14px;
  background: var(--earth);
  color: var(--cream);
}

.verdict { outline: none }
p { margin: 0 }
.place { font: italic 1.4rem/1.2 var(--font-heading) }
h2 { margin: 0 0 6px; font-size: 3.2rem; line-height: 1.1; color: #ffd75e }
h3 { margin: 0 0 8px; font-size: 1.05rem; color: inherit }
.breakdown { margin-bottom: 6px; font-weight: 600 }
.summary { max-width: 26rem }
.summary, small { color: var(--straw) }

.again { margin-top: 14px }
.again button { border: 1px solid #9b825f; background: none; color: var(--cream) }
.again button:hover { border-color: var(--cream) }
.again .next { background: #ffd75e; color: var(--ink); font-weight: 600 }

.standings { display: grid; gap: 8px; margin: 0; padding: 0; list-style: none }
li { display: grid; grid-template-columns: 1fr auto; gap: 1px 12px; margin: 0 }

i {
  grid-column: 1 / -1;
  height: 8px;
  border-radius: 4px;
  background: #9b825f;
  transform-origin: left;
  animation: fill 0.9s ease-out;
}

.player { color: #ffd75e }
.player i { background: currentColor }

@keyframes fill { from { scale: 0 1 } }

/* two-row: The ranking goes below the verdict. */
@media (max-width: 900px) {
  .results { grid-template-columns: 1fr; padding: 16px }
  small { display: block }
}
