.sum { display: flex; flex-wrap: wrap; gap: 0.75rem var(--between); margin: 0; --between: 2.5rem; }
.sum > div { position: relative; display: flex; flex-direction: column-reverse; align-items: center; }
dt { color: var(--muted-foreground); font-size: 0.8rem; }
dd { margin: 0; font: 2.3rem / 1.15 var(--font-heading); font-variant-numeric: lining-nums; }

.sum > div + div::before {
  content: "+";
  position: absolute;
  top: 0.35em;
  right: 100%;
  width: var(--between);
  color: var(--muted-foreground);
  font-size: 1.2rem;
  text-align: center;
}

.sum > div:nth-child(2)::before { content: "="; }
.print-run > :first-child dd, .balance > :last-child dd { color: var(--primary-text); font-weight: 700; }

:global(dialog) .print-run { --between: 1.5rem; }

@media (width < 40rem) {
  .print-run { --between: 1.1rem; }
  dt { font-size: 0.7rem; }
  dd { font-size: 1.8rem; }
  .sum > div + div::before { font-size: 1rem; }
}
