.issue-header { display: grid; grid-template-columns: 12.5rem minmax(0, 1fr); gap: 1.25rem 2.5rem; }
.issue-header > :global(.cover) { grid-row: span 2; align-self: start; }
hgroup { align-self: end; }
h1 { font-size: 2.6rem; line-height: 1.15; }
.details { display: grid; align-content: start; gap: 1rem; }
.details p { margin: 0; }

.kicker {
  color: var(--primary-text);
  font-size: 0.75rem;
  font-weight: 700;
  letter-spacing: 0.1em;
  text-transform: uppercase;
}

@media (width < 64rem) {
  .issue-header { grid-template-columns: 6rem minmax(0, 1fr); column-gap: 1.25rem; }
  .issue-header > :global(.cover) { grid-row: auto; }
  hgroup { align-self: center; }
  h1 { font-size: 1.7rem; }
  .details { grid-column: span 2; }
}
