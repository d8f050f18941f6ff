.toolbar { display: flex }
.toolbar button { padding-inline: 9px }

.book {
  --popover: var(--background);
  width: min(68rem, 100vw - 16px);
  max-width: none;
  background: var(--background);
}

header { display: flex; align-items: center; justify-content: space-between }
h2 { margin: 0; font-size: 1.6rem }
