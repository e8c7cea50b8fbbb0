.page { max-width: 84rem; margin: 0 auto; padding: 0 1.5rem 2rem; background: none; color: var(--ivory); }
.masthead { display: flex; flex-wrap: wrap; gap: 0.4rem 1.25rem; align-items: center; padding: 0.6rem 0; }

h1 {
  margin: 0 auto 0 0;
  color: var(--clay);
  font-size: 1.3rem;
  font-weight: 400;
  letter-spacing: 0.12em;
  text-transform: uppercase;
}

nav, .extras { display: flex; gap: 0.15rem; }

nav a {
  display: grid;
  flex: 1;
  justify-items: center;
  padding: 0.25rem 0.2rem 0.3rem;
  border-radius: 6px;
  color: var(--faded);
  line-height: 1.2;
  text-decoration: none;
}

nav a:hover { background: #2b1d13; }
nav a[aria-current] { box-shadow: inset 0 0 0 1.5px var(--clay); color: var(--ivory); }
.won { display: flex; font-size: 0.7rem; }

@media (max-width: 74rem) {
  h1 { font-size: 1.1rem; letter-spacing: 0.08em; }
  .label { position: absolute; width: 1px; height: 1px; overflow: hidden; clip-path: inset(50%); }
  .extras button { padding-inline: 0.5rem; }
}

@media (max-width: 64rem) {
  nav { order: 1; width: 100%; }
  nav a { padding-inline: 0; }
}

@media (max-width: 40rem) {
  .page { padding-inline: 0.75rem; }
  .masthead { column-gap: 0.25rem; }
  h1 { font-size: 0.85rem; letter-spacing: 0.02em; }
  nav { gap: 0; }
  .won { font-size: min(0.7rem, 2.2vw); }
}
