ul { display: grid; gap: 0.2rem; margin: 0; padding: 0; list-style: none; }
ul + h3 { margin-top: 0.8rem; }
li { position: relative; display: flex; gap: 0.55rem; align-items: center; margin: 0; font-size: 1.05rem; }
li :global(svg) { flex: none; }
.told :global(svg) { color: var(--olive); }
.untold { color: var(--faded); }
.mistaken, .more { color: var(--alarm); }
.more { margin: 0.2rem 0 0; font-style: italic; }
