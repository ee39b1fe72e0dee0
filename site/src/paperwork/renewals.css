.notes {
  display: grid;
  grid-template-columns: repeat(auto-fill, minmax(min(100%, 19rem), 1fr));
  gap: 1rem;
  margin-top: 1.5rem;
}

article { break-inside: avoid; overflow-wrap: anywhere; }
h2 { font-size: 1.2rem; }
.letter { flex: 1; font: 1rem / 1.4 var(--font-heading); white-space: pre-line; }
