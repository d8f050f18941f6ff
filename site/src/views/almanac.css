div :global([role=tabpanel]) { padding-top: 14px }

.legend {
  display: flex;
  flex-wrap: wrap;
  gap: 6px 16px;
  margin: 0 0 12px;
  padding: 0;
  font-size: 0.85rem;
  list-style: none;
}

.legend li { display: flex; align-items: center; gap: 6px; margin: 0 }
.legend :global(.face) { width: 21px; height: 28px }

.charts { display: grid; grid-template-columns: 1fr 1fr; gap: 12px }

figure {
  margin: 0;
  padding: 10px 12px;
  border: 1px solid var(--rule);
  border-radius: 14px;
  background: var(--sheet);
}

figcaption {
  display: flex;
  align-items: baseline;
  justify-content: space-between;
  margin: 0;
  font-size: 0.95rem;
  color: var(--foreground);
}

figcaption strong { font: bold 1.2rem var(--font-heading) }

/* narrow: Two charts side by side would be too small to read. */
@media (max-width: 800px) {
  .charts { grid-template-columns: 1fr }
}
