q { color: var(--water); font-style: italic; }
