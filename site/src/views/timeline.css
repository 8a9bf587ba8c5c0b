.timeline { position: relative; display: grid; grid-template-columns: 26px minmax(0, 1fr); gap: 2px 0; align-items: center; }
.label { font-size: 0.8rem; line-height: 1; color: var(--quiet); }

.hours { position: relative; grid-column: 2; height: 1.2rem; }
.hours span { position: absolute; translate: -50%; }
.hours span:first-child { translate: 0; }
.hours span:last-child { translate: -100%; }

svg { display: block; width: 100%; background: var(--well); shape-rendering: crispEdges; }
.air { height: 28px; }
.air path { fill: #8fb4ff; opacity: 0.45; }
.lane { height: 14px; }
.lane * { fill: var(--fate); }
.lane [data-fate="turning"] { opacity: 0.45; }

.cursors { position: absolute; inset: 1.3rem 0 0 26px; pointer-events: none; }
.cursors span { position: absolute; inset-block: 0; }
.now { border-left: 1px solid white; }
.due { border-left: 2px dashed var(--calibrating); }

@media (max-width: 500px) { .hours span:nth-child(even) { display: none; } }
