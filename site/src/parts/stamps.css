.stamps { display: flex; align-items: center; gap: 0.25em; font-size: var(--stamp-size, 0.68rem); }

.stamp {
  display: grid;
  flex: none;
  place-items: center;
  min-width: 2.1em;
  height: 2.7em;
  border: 1.5px solid transparent;
  border-radius: 1px 3px 3px 1px;
  color: var(--background);
  font-weight: 600;
  white-space: nowrap;
  print-color-adjust: exact;
}

.double { min-width: 4.2em; }
.next:not(:first-child) { margin-inline-start: 0.8em; }
.beyond { margin-inline-start: 0.2em; color: var(--promised); font-size: 1.1em; font-weight: 700; }

[data-stamp="sent"], [data-stamp="replaced"] { background: var(--accent); color: var(--foreground); }
[data-stamp="replaced"] { border-color: var(--sent); }
[data-stamp="promised"] { background: var(--promised); }
[data-stamp="lost"] { border: 1.5px dashed var(--destructive); color: var(--destructive); }
[data-stamp="blank"] { background: radial-gradient(circle, var(--input) 1px, #0000 2px); color: transparent; }

/* The ribbon tells a gift apart for someone who can't see its color. */
[data-stamp="gift"] {
  background: linear-gradient(135deg, #0000 0.3em, #f0ae3c 0 0.6em, #0000 0) border-box, var(--gift);
}

[data-stamp="paused"] {
  background: repeating-linear-gradient(135deg, var(--input) 0 1px, #0000 1px 4px);
  color: transparent;
}

.legend { display: flex; flex-wrap: wrap; gap: 0.4rem 1.1rem; padding: 0; color: var(--muted-foreground); }
.legend li { display: flex; align-items: center; gap: 0.4rem; font-size: 0.8rem; }
.legend .stamp { font-size: 0.4rem; }

@media (width < 40rem) {
  .stamps { flex-wrap: wrap; }
  [data-stamp="blank"] { display: none; }
}
