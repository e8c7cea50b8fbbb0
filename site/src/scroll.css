.scroll { width: 40rem; max-width: calc(100vw - 1.5rem); border: 1px solid var(--rule); background: #271a12; color: var(--ivory); }
.top { display: flex; align-items: center; justify-content: space-between; }
h2 { margin: 0; font-size: 1.5rem; font-weight: 400; }
.text { margin: 0; line-height: 1.45; }
.text :global(h3) { margin-top: 1.1rem; }
.text :global(p) { margin: 0.3rem 0; }
