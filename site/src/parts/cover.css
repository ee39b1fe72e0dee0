.cover {
  container-type: inline-size;
  position: relative;
  aspect-ratio: 3 / 4;
  border-radius: 1px 4px 4px 1px;
  background: linear-gradient(90deg, #0003, #fff2 2.5%, transparent 5%), var(--ground);
  box-shadow: 0 10px 22px -10px #0008;
  color: var(--light);
  font-family: var(--font-heading);
  print-color-adjust: exact;
  transition: box-shadow 0.25s;
  --light: #fbf1dc;
}

.double { box-shadow: 3px 3px 0 var(--light), 8px 8px 0 var(--ground), 8px 16px 22px -10px #0008; }

.inks-0 { --ground: #ad432a; --bright: #f0ae3c; --dark: #3a1a14; }
.inks-1 { --ground: #1d5560; --bright: #ee8a5a; --dark: #0b262c; }
.inks-2 { --ground: #26356b; --bright: #f2b84b; --dark: #e2745a; }
.inks-3 { --ground: #55632e; --bright: #e5903f; --dark: #20280f; }
.inks-4 { --ground: #5c2a4d; --bright: #f0917c; --dark: #d9a441; }

svg { position: absolute; inset: 0; width: 100%; height: 100%; }
.pale { fill: var(--light); }
.bright { fill: var(--bright); }
.line, .wave { fill: none; stroke: var(--dark); stroke-width: 1.6; stroke-linecap: round; }
.wave { stroke: var(--light); stroke-width: 2.4; }

.masthead, .foot { position: absolute; inset-inline: 7cqw; }
.masthead, .foot span { overflow: hidden; text-overflow: ellipsis; white-space: nowrap; }
.masthead { top: 5cqw; font-size: 19cqw; font-style: italic; font-weight: 700; line-height: 1.25; }
.masthead.long { top: 7cqw; max-height: 2.2em; font-size: 10cqw; line-height: 1.1; white-space: normal; }

.foot {
  bottom: 5cqw;
  display: flex;
  align-items: baseline;
  justify-content: space-between;
  gap: 3cqw;
  font-size: 8cqw;
}

.foot b { font-size: 11cqw; white-space: nowrap; }
