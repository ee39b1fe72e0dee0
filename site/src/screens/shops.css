.shops { display: grid; grid-template-columns: repeat(auto-fill, minmax(17rem, 1fr)); gap: 1.25rem; }
article { position: relative; overflow: hidden; padding-top: 4rem; --stripe: #ad432a; }
article:nth-child(3n + 2) { --stripe: #1d5560; }
article:nth-child(3n) { --stripe: #55632e; }
article.retired { --stripe: #a39a8d; }

/* This is the shop's awning. */
article::before {
  content: "";
  position: absolute;
  inset: 0 0 auto;
  height: 44px;
  background: repeating-linear-gradient(90deg, var(--stripe) 0 24px, #f3e6cb 24px 48px);
  mask:
    linear-gradient(#000 32px, #0000 32px),
    radial-gradient(circle at 12px 32px, #000 11.5px, #0000 12.5px) 0 0 / 24px 100%;
}

.box { margin: 0; font-weight: 600; }
ul { flex: 1; margin: 0; padding: 0; list-style: none; }
