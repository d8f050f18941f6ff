/* The controls are above the cards and keep their height, so Draw never moves from under a finger. */
.controls {
  display: flex;
  flex-direction: column;
  justify-content: space-between;
  gap: 4px;
  min-height: 112px;
}

p { margin: 0 }
.hint { font-size: 0.82rem; line-height: 1.25; color: var(--straw) }

.risk { color: #bfe39a }
.at-risk { color: #ffa08f }

.risk p {
  display: flex;
  justify-content: space-between;
  font-size: 1.05rem;
  font-variant-numeric: tabular-nums;
}

.notches { display: flex; gap: 2px }
.notches i { flex: 1; height: 8px; border-radius: 2px; background: #ffffff38 }
.notches .ruinous { background: var(--alarm) }

.choices { display: grid; grid-template-columns: 1fr 1fr; gap: 8px }

.choices button {
  min-height: 44px;
  padding: 0 4px;
  border: 0;
  color: var(--ink);
  font-size: 1rem;
  font-weight: 700;
  box-shadow: 0 3px 0 #0006;
}

.choices button:hover { filter: brightness(1.07) }
.choices button:active { translate: 0 2px; box-shadow: 0 1px 0 #0006 }
.choices button:focus-visible { outline: 3px solid #fff; outline-offset: 2px }
.draw { background: #f3e7cb; touch-action: manipulation }
.choices .draw[aria-disabled=true] { opacity: 0.4; filter: none; translate: none; box-shadow: none }
.harvest { background: #edbe3f }

.outlook {
  align-content: center;
  min-height: calc(2lh + 4px);
  padding: 2px 6px;
  border-radius: 6px;
  background: #ffffff1c;
  font-size: 0.82rem;
  line-height: 1.25;
  text-align: center;
  text-wrap: balance;
}

.enough { background: #bfe39a; color: var(--ink) }

/* The bushels to make up, or why an order stops the safe draws. It keeps its line when it's empty,
   so that the fields below don't jump. */
.remarks {
  min-height: 1lh;
  margin: -4px 0 -7px;
  color: #ffd75e;
  font-size: 0.82rem;
  line-height: 1.25;
}

.shortfall { text-align: end }
.stopped { text-align: center; text-wrap: balance }

.outcome {
  align-items: center;
  justify-content: center;
  gap: 0;
  padding: 6px;
  border-radius: 10px;
  background: #ffffff14;
  text-align: center;
}

.outcome strong { font: bold 2rem/1.15 var(--font-heading); color: #ffd75e }
.ruined { background: #6b2417; animation: shudder 0.4s }
.ruined strong { color: #ffc4b8 }

.drawn {
  display: grid;
  grid-template-columns: repeat(calc(var(--cards-across) - 1), 1fr);
  gap: 4px;
  min-height: 76px;
  margin: 0;
  padding: 6px 6px 2px;
  border-radius: 8px;
  background: #00000038;
  list-style: none;
}

.drawn li { min-width: 0; margin: 0; text-align: center }
.drawn li[data-role] { animation: turn-up 0.3s ease-out }
.drawn small { display: block; color: var(--straw); font-size: 0.78rem; font-weight: 700 }
[data-role=nutrient] small { color: #bfe39a }
[data-role=own_pest] small { color: #ffa08f }
[data-role=own_pest] :global(.face) { outline: 2px solid var(--alarm) }
.nothing { grid-column: 1 / -1; align-self: center; color: #b39f7f; font-size: 0.82rem }

@keyframes turn-up { from { transform: translateY(40px) rotateY(90deg) scale(1.6) } }
@keyframes shudder { 20%, 60% { translate: -5px } 40%, 80% { translate: 5px } }

/* phone: The words shrink to fit half the screen, and the controls keep room for a hint to wrap. */
@media (max-width: 560px) {
  .controls { min-height: 122px; font-size: 0.85rem }
  .risk p { font-size: 0.92rem }
  .choices { grid-template-columns: 2fr 3fr; gap: 5px }
  .choices button { font-size: 0.88rem }
  .outlook { padding-inline: 2px; font-size: 0.72rem }
  .outcome strong { font-size: 1.5rem }
}
