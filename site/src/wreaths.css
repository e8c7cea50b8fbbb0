.wreaths { display: inline-flex; gap: 0.08em; vertical-align: middle; }
svg { width: 1em; height: 1em; overflow: visible; fill: var(--rule); }
svg.won { fill: var(--gold); }
