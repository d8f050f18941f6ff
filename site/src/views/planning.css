.slot {
  position: static;
  display: grid;
  grid-template-columns: 1fr auto;
  align-content: center;
  gap: 0;
  width: 100%;
  min-height: 56px;
  padding: 4px 10px;
  border: 2px dashed #8d7351;
  border-radius: 10px;
  color: var(--straw);
  line-height: 1.3;
  text-align: start;
  white-space: normal;
}

/* The whole field can be clicked. */
.slot::after { content: ""; position: absolute; inset: 0; z-index: 1; border-radius: 14px }

.inviting { border-color: var(--cream); background: #ffffff18; color: var(--cream) }
.inviting:hover::after { box-shadow: inset 0 0 0 4px #ffd75e }
.filled { border-color: var(--tone); background: var(--tone); color: var(--ink) }

strong, small { grid-column: 1; color: inherit }
small { font-size: 0.8rem }
.repeat { padding: 0 4px; border-radius: 4px; background: #a82a17; color: #fff }
.remove { grid-area: 1 / 2 / 3; align-self: center }

/* phone: A slot keeps room for its forecast to wrap, so that holding a packet moves nothing. */
@media (max-width: 560px) {
  .slot { min-height: 68px; padding: 2px 5px; font-size: 0.82rem; line-height: 1.2 }
  small { font-size: 0.75rem }
}
