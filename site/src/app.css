main {
  display: flex;
  flex-direction: column;
  gap: 14px;
  max-width: 1320px;
  margin: 0 auto;
  padding: 12px 24px 16px;
  outline: none;
}

/* The phases of a year are its spring, summer and autumn. */
[data-phase=planning] {
  --sky: #d6ebee;
  --far-hills: #b5d3ab;
  --near-hills: #9bc47c;
  --leaves: #74a855;
}

[data-phase=growing] {
  --sky: #aadaf2;
  --far-hills: #9cc79c;
  --near-hills: #b1cc76;
  --leaves: #4c8744;
}

[data-phase=gathered] {
  --sky: #fbdcae;
  --far-hills: #d9bf8c;
  --near-hills: #c4ad62;
  --leaves: #cf7433;
}

.fields { display: grid; grid-template-columns: repeat(4, 1fr); gap: 12px }

/* This leaves room for a third row of cards, so that planting seldom moves the packets. */
@media (min-width: 1101px) and (min-height: 781px) {
  [data-phase=planning] .fields { min-height: 412px }
}

@media (min-width: 1101px) and (min-height: 781px) and (max-height: 900px) {
  [data-phase=planning]:has(:global(.orders)) .fields { min-height: 357px }
}

@media (max-height: 780px) {
  main { gap: 8px; padding-top: 6px }
}

@media (max-width: 900px) {
  main { gap: 10px; padding: 10px }
  .fields { grid-template-columns: 1fr 1fr; gap: 8px }
}

@media (max-width: 560px) {
  main:has(:global(.orders)) { gap: 8px; padding-top: 6px }
}

/* At the foot of a narrow screen, a toast would cover the packets. */
@media (max-width: 900px) {
  [data-phase=planning] .notes { --toasts-inset: 8px 10px auto auto }
}
