.packing-list { margin-top: 2rem; overflow-wrap: anywhere; }
.packing-list > .row { margin-bottom: 0.6rem; break-after: avoid; }
.shop-address { margin: 0 0 0.6rem; break-after: avoid; }
h2 { font-size: 1.2rem; }
a { color: inherit; font-weight: 600; text-decoration: none; }
a:hover { text-decoration: underline; }
small { display: block; color: var(--muted-foreground); }
.cards { color: var(--gift); }

.labels {
  display: grid;
  grid-template-columns: repeat(auto-fill, minmax(14rem, 1fr));
  gap: 0.75rem;
  margin-top: 1.5rem;
  padding: 0;
}

.labels li {
  display: flex;
  flex-direction: column;
  min-height: 8.5rem;
  padding: 1rem;
  border: 1px dashed var(--input);
  background: var(--card);
  break-inside: avoid;
  overflow-wrap: anywhere;
}

.labels b { font: 700 1.15rem var(--font-heading); }
.labels p { margin: 0; }
.labels small { margin-top: auto; padding-top: 0.5rem; }

.labels .shop-box { padding: calc(1rem - 3px); border: 4px double var(--muted-foreground); }

.labels .airmail {
  padding: calc(1rem - 4px);
  border: 5px solid;
  border-image: repeating-linear-gradient(135deg, #c2412d 0 10px, #0000 0 20px, #2f56a3 0 30px, #0000 0 40px) 5;
}

/* Each list is handed to a different person, so it gets its own sheet. */
@media print {
  .packing-list + .packing-list { break-before: page; }
}
