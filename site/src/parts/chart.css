.chart { display: flex; gap: 1.5%; margin-bottom: 0; padding: 0; list-style: none; }
li { flex: 1; min-width: 0; max-width: 7rem; --ink: var(--sent); }
.planned { --ink: var(--promised); }
a { display: grid; color: inherit; text-align: center; text-decoration: none; white-space: nowrap; }
a:hover .bar { opacity: 0.8; }
.plot { display: flex; align-items: end; height: 8rem; margin-top: 1.5rem; border-bottom: 1px solid var(--input); }

/* The stripes make a bar look like a pile of magazines. */
.bar {
  position: relative;
  flex: 1;
  background: repeating-linear-gradient(0deg, transparent 0 1px, var(--ink) 1px 6px);
  transition: height 0.3s;
}

.bar b { position: absolute; inset: auto 0 100%; }
.name { margin-top: 0.3rem; font-size: 0.8rem; font-weight: 600; }
small { color: var(--muted-foreground); font-size: 0.7rem; }
