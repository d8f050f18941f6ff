main {
  display: flex;
  flex-direction: column;
  gap: 14px;
  max-width: 1320px;
  margin: 0 auto;
  padding: 12px 24px 16px;
  outline: none;
}

/* The phases of a year are its spring, summer and autumn. */
[data-phase=planning] {
  --sky: #d6ebee;
  --far-hills: #b5d3ab;
  --near-hills: #9bc47c;
  --leaves: #74a855;
}

[data-phase=growing] {
  --sky: #aadaf2;
  --far-hills: #9cc79c;
  --near-hills: #b1cc76;
  --leaves: #4c8744;
}

[data-phase=gathered] {
  --sky: #fbdcae;
  --far-hills: #d9bf8c;
  --near-hills: #c4ad62;
  --leaves: #cf7433;
}

.fields { display: grid; grid-template-columns: repeat(4, 1fr); gap: 12px }

/* tall desktop: Spring keeps room for a third row of cards, so planting seldom moves the packets.
   A field is at most 309 pixels wide, which makes its picture 155 high unless layouts.css crops it.
   The room underground was chosen by eye, and is within 6 pixels of a slot and a three-row deck. */
@media (min-width: 1101px) and (min-height: 781px) {
  [data-phase=planning] .fields {
    --room-underground: 257px;
    min-height: calc(var(--picture-height, 155px) + var(--room-underground));
  }
}

/* short: The gaps close up, to leave the height to the fields. */
@media (max-height: 780px) {
  main { gap: 8px; padding-top: 6px }
}

/* two-row: The fields pair up, and spring's toast goes to the top, where it covers no packet. */
@media (max-width: 900px) {
  main { gap: 10px; padding: 10px }
  .fields { grid-template-columns: 1fr 1fr; gap: 8px }
  [data-phase=planning] .notes { --toasts-inset: 8px 10px auto auto }
}
