.courtroom {
  display: grid;
  grid-template: "floor heading" auto "floor notes" 1fr / minmax(0, 1fr) 19.5rem;
  gap: 1rem 1.75rem;
  align-items: start;
}

header { grid-area: heading; }
h2 { margin: 0 0 0.35rem; font-size: 1.6rem; font-weight: 400; line-height: 1.15; }
.lesson { margin: 0; color: var(--faded); line-height: 1.4; }
aside { grid-area: notes; display: grid; gap: 1rem; }
.floor { grid-area: floor; display: grid; grid-template-columns: minmax(0, 1fr); gap: 0.75rem; }

@media (max-width: 60rem) {
  .courtroom { grid-template: "heading" "floor" "notes" / minmax(0, 1fr); gap: 0.75rem; }
}
