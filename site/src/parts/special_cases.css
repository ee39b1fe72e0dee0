.cases { display: grid; grid-template-columns: repeat(auto-fill, minmax(17rem, 1fr)); gap: 1.1rem 1.5rem; }
.cases > div { padding-inline-start: 0.8rem; border-inline-start: 3px solid var(--accent); }
.cases > [data-case="on_the_house"], .cases > [data-case="last_copy"] { border-color: var(--promised); }
.cases > [data-case="gift_begins"] { border-color: var(--gift); }
dt { color: var(--muted-foreground); font-size: 0.8rem; }
dd { margin: 0; }
a { color: inherit; font-weight: 600; text-decoration: none; }
a:hover { text-decoration: underline; }
