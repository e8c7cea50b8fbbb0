.outcome {
  display: flex;
  flex-wrap: wrap;
  gap: 0.6rem 0.9rem;
  align-items: center;
  padding: 0.8rem 1.1rem;
  border: 2px solid var(--alarm);
  border-radius: 10px;
}

.outcome.won { border-color: var(--gold); }
.prize { font-size: 2.6rem; line-height: 1; }
.words { flex: 1 1 16rem; overflow-wrap: anywhere; }
h2 { margin: 0; color: var(--alarm); font-size: 1.45rem; font-weight: 400; }
.won h2 { color: var(--gold); }
p { margin: 0; }
