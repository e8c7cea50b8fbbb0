.wreaths { display: inline-flex; gap: 0.14em; vertical-align: middle; }
svg { width: 1em; height: 1em; overflow: visible; fill: #5d432b; }
svg.won { fill: var(--gold); }
