.help { width: min(40rem, 100vw - 2rem); max-width: none; }
h2 { outline: none; }
p, ol, h3, footer { margin: 10px 0 0; }
ol { display: grid; gap: 6px; padding-inline-start: 1.3rem; }
li, p { color: var(--quiet); }
strong { color: var(--foreground); }
