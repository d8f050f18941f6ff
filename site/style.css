@import "stet/look";
@import "./layouts.css";

@palette { color: #3f6b2a; gray: warm }

:root {
  --font-heading: "Iowan Old Style", "Palatino Linotype", Palatino, Georgia, "Liberation Serif", serif;
  --radius: 10px;
  --background: light-dark(#f6efdf, #1c1814);
  --sheet: light-dark(#fffaf0, #29231d);
  --rule: light-dark(#dfd2b6, #463c31);
  --earth: #43301f;
  --cream: #fff6e0;
  --straw: #dcc8a4;
  --ink: #2e2115;
  --alarm: #ff7059;
}

html, body { background: var(--background) }
h1, h2, h3 { font-family: var(--font-heading) }

/* A crop shares its color with its pest. */
[data-tone=nutrient] { --tone: #86bf55 }
[data-tone=weed] { --tone: #b3ab97 }
[data-tone=wheat] { --tone: #f0c84f }
[data-tone=pumpkins] { --tone: #f5934a }
[data-tone=cabbages] { --tone: #62c9c3 }
[data-tone=potatoes] { --tone: #b79be6 }
[data-tone=beans] { --tone: #7fadf0 }
[data-tone=clover] { --tone: #f29cbd }

@media (prefers-reduced-motion: reduce) {
  * { animation: none !important; transition: none !important }
}
