@import "stet/look";

@palette { color: #d9803f; gray: warm }

/* The colors are an Attic vase's: black glaze, red clay and added white. Only the water is blue. */
:root {
  --glaze: #1b120d;
  --clay: #e08f4f;
  --ivory: #f8eed8;
  --faded: #c2ab90;
  --wine: #a52a22;
  --alarm: #ff8f78;
  --olive: #a9c45f;
  --gold: #f0c04f;
  --water: #4cc9d4;
  --deep-water: #0b6670;
  --rule: #45311f;

  --font-size: 16px;
  --font-sans: "Iowan Old Style", "Palatino Linotype", Palatino, Georgia, "Liberation Serif", serif;
  --font-heading: var(--font-sans);
  --font-small: system-ui, "Liberation Sans", sans-serif;
}

/* The look's gray is too cold beside the clay. */
button:not(.primary, .ghost) { background: #382517; color: var(--ivory); }
button:not(.primary, .ghost, :disabled):hover { background: #4a311d; }

html, body { background: var(--glaze); }

h3 {
  margin: 0 0 0.4rem;
  color: var(--clay);
  font: 600 0.72rem / 1.3 var(--font-small);
  letter-spacing: 0.12em;
  text-transform: uppercase;
}
