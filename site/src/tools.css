.tools { outline: none; }
header { display: flex; flex-wrap: wrap; align-items: center; margin-bottom: 0.25rem; }
h3 { margin: 0 auto 0 0; }
header button { color: var(--faded); }
.swaps { display: flex; flex-wrap: wrap; gap: 0.35rem; }
.swaps p { margin: 0; color: var(--faded); font-style: italic; }

.swaps .swap {
  gap: 0.4rem;
  min-height: 2rem;
  padding: 0.15rem 0.7rem;
  border: 1px solid #5d432b;
  border-radius: 1rem;
  background: none;
  color: var(--faded);
  font-size: 0.95rem;
  font-weight: 400;
}

.swaps .swap:hover { border-color: var(--water); }
.swap strong { color: var(--ivory); }
.swap small { color: var(--water); font-size: 0.85rem; }
