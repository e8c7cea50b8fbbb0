.lectern { display: flex; flex-wrap: wrap; gap: 0.5rem 1rem; align-items: center; min-height: 2.8rem; }
.tally { margin: 0; color: var(--faded); white-space: nowrap; }
.tally strong { color: var(--water); font-size: 1.7rem; line-height: 1; }
.tally.over strong { color: var(--alarm); }
.remark { flex: 1 1 12rem; margin: 0; line-height: 1.3; overflow-wrap: anywhere; }
button { min-width: 10.5rem; }

@media (max-width: 40rem) {
  .lectern { justify-content: space-between; }
  .remark { order: 1; flex-basis: 100%; min-height: 2.6em; }
}
