.tray {
  display: grid;
  grid-template-columns: repeat(5, minmax(0, max(216px, 13.5rem)));
  justify-content: center;
  gap: 14px;
  padding-top: max(6px, 1rem - 10px);
}

.packet {
  position: relative;
  display: flex;
  flex-direction: column;
  align-items: stretch;
  justify-content: start;
  gap: 0;
  padding: 0 0 4px;
  border-radius: 6px 6px 12px 12px;
  background: #fffaf0;
  color: var(--ink);
  font-size: 0.82rem;
  line-height: 1.35;
  text-align: start;
  white-space: normal;
  user-select: none;
  box-shadow: 0 1px 2px #2e211540, 0 4px 10px #2e211520;
  transition: translate 0.15s, box-shadow 0.15s;
}

.packet:hover { translate: 0 -3px }

.packet[aria-pressed=true] {
  translate: 0 -8px;
  box-shadow: 0 0 0 3px var(--foreground), 0 10px 18px #2e211550;
}

.placed:not([aria-pressed=true]) > :not(.tag, .wanted) { opacity: 0.55 }

.tag, .wanted {
  position: absolute;
  bottom: calc(100% - 11px);
  right: 8px;
  padding: 2px 9px;
  border-radius: 10px;
  background: var(--earth);
  color: var(--cream);
  font-size: min(0.75rem, 16px);
  font-weight: 600;
}

.wanted { right: auto; left: 4px; padding-inline: 6px; background: #a82a17 }

.flap {
  display: flex;
  align-items: center;
  gap: 10px;
  padding: 8px 12px;
  border-top: 6px solid #00000018;
  border-radius: 6px 6px 0 0;
  background: var(--tone);
}

.flap :global(.portrait) { flex: none; width: 54px; height: 54px }

.carried {
  position: fixed;
  z-index: 5;
  width: 72px;
  height: 72px;
  translate: -50% -60%;
  box-shadow: 0 0 0 4px var(--tone), 0 8px 16px #0008;
  pointer-events: none;
}

.title { display: grid }
.title strong { font: bold 1.3rem/1.1 var(--font-heading) }
.title small { color: inherit; font-weight: 600 }

small { color: #6f5d46; font-size: 0.75rem }

.worths { display: flex; align-items: center; gap: 10px; padding: 7px 12px }
.worth { display: flex; align-items: center; gap: 5px; font-size: 1.05rem; font-weight: 700 }
.worth :global(.face) { width: 21px; height: 28px }

.printed {
  display: flex;
  margin: 0 12px;
  padding: 5px 0;
  border-top: 1px dashed #d5c5a3;
}

.printed small { flex: none; width: 2.5rem; padding-top: 1px }
.printed :global(.face) { width: 17px; height: 22px; margin: -2px 0 -2px 6px }
.change { display: block }

/* compact: The packets close up, to stay whole for as long as they can. */
@media (max-width: 1100px) {
  .tray { gap: 8px; padding: 14px 4px 8px }
}

/* pinned: The packets stay in reach below the fields. */
@media (max-width: 900px) and (min-height: 600px) {
  .tray {
    position: sticky;
    bottom: 0;
    z-index: 2;
    margin: 0 -10px -10px;
    padding-inline: 10px;
    background: var(--background);
  }
}

/* short packets: There are just the flaps, and the held packet's small print unfolds above them. */
@media (max-width: 1023px), (max-width: 63.95em) and (max-width: 1263px) {
  .tray {
    --between: 5px;
    --print-room: 4.4rem;
    grid-template-columns: repeat(5, minmax(0, 1fr));
    gap: var(--between);
    margin-top: var(--print-room);
    padding-block: 8px 0.8125rem;
  }

  /* The print takes the room that was kept for it, so nothing moves. */
  .tray:has([aria-pressed=true]) { margin-top: 0; padding-top: calc(var(--print-room) + 8px) }

  .packet { padding: 0; border-radius: 6px; font-size: 0.75rem; line-height: 1.25 }
  .packet:hover, .packet[aria-pressed=true] { translate: none }
  .flap { flex: 1; flex-direction: column; gap: 2px; padding: 3px 0; border: 0; border-radius: 6px }
  .flap :global(.portrait) { width: 34px; height: 34px }
  .title { text-align: center }
  .title strong { font-size: min(0.82rem, 3.4vw) }
  .title small { font-size: min(0.62rem, 3.4vw) }
  .tag, .wanted { font-size: min(0.65rem, 3.4vw, 16px); line-height: 1; text-align: center }
  .tag { inset: -6px 2px auto; padding: 2px }
  .wanted { inset: calc(100% - 1px) 8px auto; padding: 1px }

  .small-print {
    position: absolute;
    bottom: calc(100% + 10px);
    left: calc(var(--place) * (-100% - var(--between)));
    display: grid;
    grid-template-columns: auto auto;
    gap: 3px 6px;
    width: calc(500% + 4 * var(--between));
    padding: 7px 8px 9px;
    border-radius: 8px;
    background: #fffaf0;
    box-shadow: inset 0 0 0 3px var(--tone);
  }

  /* A screen reader still reads the others. */
  [aria-pressed=false] .small-print {
    width: 1px;
    height: 1px;
    padding: 0;
    overflow: hidden;
    clip-path: inset(50%);
  }

  .worths, .printed { margin: 0; padding: 0; border: 0 }
  .worths { gap: 5px }
  .worth { gap: 3px; font-size: 0.92rem }
  .printed:last-child { grid-area: 1 / 2 / 3 }
  .printed small { width: 2.1rem; font-size: 0.7rem }
}

/* large-text phone: The small print has room for only one column, so it needs more height. */
@media (max-width: 21em) {
  .tray { --print-room: calc(3.75rem + 54px) }
  .small-print { grid-template-columns: auto }
  .printed:last-child { grid-area: auto }
}
