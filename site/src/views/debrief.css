.ranking { display: grid; flex: 1; align-content: space-evenly; gap: 14px; margin: 0; }
.ranking div { --bar: var(--turning); display: grid; grid-template-columns: 1fr auto; gap: 6px 10px; color: var(--quiet); }
.ranking div::after {
  content: "";
  grid-column: 1 / -1;
  height: 12px;
  border-radius: 6px;
  background: linear-gradient(to right, var(--bar) var(--share), var(--well) var(--share));
}
.ranking .own { --bar: var(--usable); color: var(--foreground); font-weight: 700; }
dt { color: inherit; font-weight: inherit; }
dd { margin: 0; font-family: var(--figures); color: var(--foreground); }

.troubles { display: grid; gap: 4px; margin: 0; padding: 0; list-style: none; }
time { margin-right: 6px; font: 0.9rem var(--figures); color: var(--quiet); }
