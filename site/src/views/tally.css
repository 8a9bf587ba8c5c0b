.score { color: var(--quiet); line-height: 1; }
.score strong { font: 700 1.9rem/1 var(--figures); color: var(--usable); }

.bar { display: flex; height: 10px; overflow: hidden; border-radius: 5px; background: var(--well); }
.bar span { background: var(--fate); }

dl { display: grid; grid-auto-flow: column; grid-template: repeat(5, auto) / 1fr 1fr; gap: 1px 18px; margin: 0; font-size: 0.9rem; }
dl div { display: flex; align-items: center; gap: 6px; }
dl div::before { content: ""; width: 9px; height: 9px; border-radius: 2px; background: var(--fate); }
dt { flex: 1; font-weight: 400; color: inherit; }
dd { margin: 0; font-family: var(--figures); }
.nothing { color: #7f8cab; }
