.covers {
  display: grid;
  grid-template-columns: repeat(auto-fill, minmax(9.5rem, 1fr));
  gap: 1.75rem;
  padding: 0;
  list-style: none;
}

li { position: relative; display: grid; align-content: start; transition: translate 0.2s; }
li:hover { translate: 0 -3px; }
a { margin-top: 0.9rem; color: inherit; font-weight: 600; text-decoration: none; overflow-wrap: anywhere; }
a::after { content: ""; position: absolute; inset: 0; }
.stock { font-size: 0.85rem; }
