.row { --gap: 0.5rem; }
figure { margin: 0.8rem 0 0; padding-left: 0.8rem; border-left: 2px solid var(--clay); }
blockquote { margin: 0; padding: 0; border: 0; color: var(--ivory); font-size: 1.1rem; font-style: italic; }
figcaption { margin: 0.2rem 0 0; color: var(--faded); font-size: 0.9rem; }

.entries { margin: 0; padding: 0; list-style: none; }
li { display: flex; flex-wrap: wrap; gap: 0 1rem; margin: 0; padding: 0.2rem 0; border-top: 1px solid var(--rule); }
.synonym { color: var(--faded); }
.synonym:first-child, .turn + .synonym { min-width: 4.5rem; color: var(--ivory); font-weight: 700; }
.synonym small { color: var(--water); font-weight: 400; }
.turn { color: var(--clay); }
em { color: var(--clay); }
