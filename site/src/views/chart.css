svg { display: block; width: 100% }
line { stroke: var(--rule); stroke-width: 0.7 }

text { fill: var(--muted-foreground); font-size: 10.5px; text-anchor: middle }
.tick { text-anchor: end }
.yield { fill: var(--foreground); font-weight: 700 }
.lost { fill: var(--destructive) }

.nutrients {
  fill: var(--ink);
  stroke: #86bf55;
  stroke-width: 3;
  stroke-linejoin: round;
  paint-order: stroke;
}

.bar, .layer { fill: var(--tone) }
.band { fill: var(--foreground); opacity: 0 }
.year:hover .band, .year:focus-visible .band { opacity: 0.08 }

/* phone: The whole chart shrinks with the screen, so its text starts larger. */
@media (max-width: 560px) {
  text { font-size: 13px }
}
