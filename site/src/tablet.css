/* The field, its hidden twin and its marked-up copy share one cell, and set their text alike. */
.tablet {
  display: grid;
  border-radius: 10px;
  background: var(--ivory);
  color: var(--glaze);
  color-scheme: light;
}

.tablet:focus-within { outline: 3px solid var(--water); outline-offset: 2px; }

.twin, .marked, textarea {
  grid-area: 1 / 1;
  box-sizing: border-box;
  width: 100%;
  min-width: 0;
  min-height: 6.2rem;
  max-height: none;
  margin: 0;
  padding: 0.8rem 1.1rem 0.4rem;
  border: 0;
  font: 1.25rem var(--font-sans);
  word-spacing: 0.12em;
  font-kerning: none;
  font-variant-ligatures: none;
  white-space: pre-wrap;
  overflow-wrap: break-word;
}

/* The lines move apart for each further row of labels. Only half of that room is above the first
   line, so beyond two rows it moves down too. */
.twin, .marked, textarea {
  padding-top: max(0.8rem, 0.45rem * var(--rows) - 0.1rem);
  line-height: calc(1.4rem + 0.9rem * var(--rows));
}

.twin { position: relative; overflow: hidden; visibility: hidden; }
.unwrapped { position: absolute; white-space: nowrap; }

/* This gives a last line that's still empty its height. */
#ruler::after { content: "\200b"; }

/* The copy neither wraps nor tabs by itself. Spaces at the end of a line can run far past the edge,
   so it's clipped, with room left for a label. */
.marked {
  contain: size;
  overflow: clip;
  overflow-clip-margin: 0.75rem;
  white-space: pre;
  tab-size: 0;
}

/* Nothing fits after this space. A <br> would end the paragraph, and reorder right-to-left text. */
.wrap::before { content: " "; white-space: normal; word-spacing: 100vw; }

textarea {
  position: relative;
  height: 100%;
  overflow: hidden;
  outline: none;
  box-shadow: none;
  resize: none;
  background: none;
  color: transparent;
  caret-color: var(--glaze);
}

textarea::placeholder { color: #7d6a55; font-style: italic; }
textarea::selection { background: rgb(40 160 175 / 0.3); }

.flourish { color: #7d6a55; text-decoration: underline dotted; text-underline-offset: 0.25em; }
.muddle { text-decoration: underline wavy var(--wine); text-underline-offset: 0.25em; }
.pronoun { border-radius: 4px; background: #b9e6e4; }
.dry { background: rgb(200 70 40 / 0.16); color: #8f2a1c; }
.dry.flourish { color: #a3644f; }

/* During the delivery, the dry words are just those that haven't been said yet. */
.delivering .dry { background: none; color: #c4b394; }
.delivering .dry small { visibility: hidden; }

/* A pronoun has a label even where it's marked as a muddle. */
span:has(> small) { position: relative; }

small {
  position: absolute;
  bottom: calc(100% + 0.8rem * var(--lift));
  left: 50%;
  translate: -50% 0;
  color: var(--deep-water);
  font: 700 0.78rem / 1 var(--font-sans);
  text-align: center;
  white-space: pre;
}

.group { border-radius: 4px; background: #dcecdf; }

@media (max-width: 40rem) {
  .twin, .marked, textarea {
    padding-inline: 0.8rem;
    font-size: 1.05rem;
    line-height: calc(1.1rem + 0.9rem * var(--rows));
  }
}

/* High contrast would show the field's text, and put a plate behind each line that hides the marks.
   So the tablet opts out, and takes the player's colors itself. */
@media (forced-colors: active) {
  .tablet {
    forced-color-adjust: none;
    box-shadow: 0 0 0 1px CanvasText;
    background: Canvas;
    color: CanvasText;
  }

  .tablet:focus-within { outline-color: Highlight; }
  textarea { caret-color: CanvasText; }
  textarea::placeholder { color: GrayText; }
  textarea::selection { background: Highlight; color: HighlightText; }

  .flourish, .dry, .dry.flourish, small { color: CanvasText; }
  .muddle { text-decoration-color: CanvasText; }
  .pronoun, .group { border-radius: 0; background: none; }

  /* A tint alone would be too faint, so the dry text has a line along its top too. */
  .dry {
    box-shadow: inset 0 2px GrayText;
    background: color-mix(in srgb, GrayText 25%, transparent);
  }

  .delivering .dry { color: GrayText; }
}

/* Nothing can be measured on paper. */
@media print {
  .marked { white-space: pre-wrap; }
  .wrap { display: none; }
}
