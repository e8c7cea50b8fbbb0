.goals { display: flex; gap: 1.1rem; margin: 0; font-size: 1.05rem; }
.goal { display: inline-flex; gap: 0.35rem; align-items: center; }
.record { display: flex; flex-wrap: wrap; gap: 0.2rem 0.75rem; align-items: center; margin-top: 0.2rem; }
.best { margin: 0; color: var(--faded); }
.crack { margin-top: 0.6rem; font-size: 1.05rem; font-weight: 400; }
.leak { margin: 0.2rem 0 0; color: var(--faded); line-height: 1.3; }
