@import "stet/look";

@palette { color: #ad432a; gray: warm }

:root {
  --font-heading: "Iowan Old Style", "Palatino Linotype", Palatino, Georgia, "Liberation Serif", serif;
  --radius: 6px;
  --background: light-dark(#fdfaf4, #191614);
  --secondary: light-dark(#f4ede0, #2e2925);
  --accent: light-dark(#f1e8d6, #332d29);
  --sidebar: light-dark(#f7f0e3, #131110);

  /* Charts and stamps use these, so that a color means the same on every screen. */
  --sent: light-dark(#5f574e, #aaa094);
  --promised: light-dark(#ad432a, #ee8f72);
  --gift: light-dark(#17646f, #74c6d1);
}

:root:has(:modal) { overflow: hidden; }
h1 { font-size: 2.1rem; }
h2 { font-size: 1.4rem; }
h1, h2, h3 { font-family: var(--font-heading); font-variant-numeric: lining-nums; overflow-wrap: anywhere; }
.brand { color: var(--primary-text); font: italic 700 1.7rem / 1.15 var(--font-heading); }

.alert { max-width: none; }

.sample-banner {
  margin-bottom: 1.5rem;
  padding: 0.45rem 0.9rem;
  border: 1px dashed var(--input);
  border-radius: var(--radius);
}

.list .row { flex-wrap: wrap; max-width: 100%; }
.pair { display: flex; flex-wrap: wrap; gap: 1rem; }
.pair > * { flex: 1 1 9rem; min-width: 0; }
.effects { margin: 0; padding-inline-start: 1.2rem; list-style: disc; }
.effects:empty { display: none; }

@media print {
  :root { --background: white; }
  .screen-only, .shell > header { display: none; }
}
