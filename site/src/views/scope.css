.panel { --level: var(--waiting); gap: 6px; }
.panel.over { --level: var(--drifted); }
strong { font-family: var(--figures); color: var(--foreground); }
.over strong { color: var(--drifted); }

svg { display: block; flex: 1 0 50px; width: 100%; min-height: 0; border-radius: 6px; background: var(--well); }
path { fill: none; stroke-width: 1.3; vector-effect: non-scaling-stroke; transition: transform 0.5s; }

.meter { position: relative; height: 6px; margin: 2px 0 12px; border-radius: 3px; background: var(--well); }
.fill { display: block; height: 100%; border-radius: inherit; background: var(--level); transition: width 0.4s; }
.limit { position: absolute; top: -2px; padding: 9px 0 0 5px; border-left: 1px solid var(--drifted); font-size: 0.8rem; line-height: 1; }

@media (prefers-reduced-motion: reduce) { path, .fill { transition: none; } }
