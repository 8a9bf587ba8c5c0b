/* The beams take their color from here. Whatever moves inherits the length of a minute. */
.scene { display: block; width: 100%; border: 1px solid var(--line); border-radius: 12px; color: var(--turning); transition-property: color; }
.scene.observing { color: var(--usable); }
.scene.scanning { color: var(--calibrating); }
.stars, .air, .antenna, .head { transition: transform linear; transition-duration: inherit; }

text { font-size: 12px; font-weight: 600; }
.stars { fill: #dfe8ff; }
.far-hills { fill: #121b3a; }
.plain { fill: #0a1024; }

.air path { fill: none; stroke: #8fb4ff; opacity: 0.28; vector-effect: non-scaling-stroke; animation: blow linear infinite; }
.stopped .air path { animation-play-state: paused; }
@keyframes blow { to { transform: translateX(-1000px); } }

.source { fill: currentColor; }
.target { color: var(--usable); }
.calibrator { color: var(--calibrating); }
.reticle { fill: none; stroke: currentColor; stroke-dasharray: 3 4; opacity: 0.35; }
.observing .target .reticle, .scanning .calibrator .reticle { stroke-dasharray: none; stroke-width: 1.5; opacity: 1; }

.mount { fill: #6676a3; }
.bowl { fill: #aebbdd; }
.rim { fill: #eef3ff; }
.struts { fill: none; stroke: #aebbdd; }
.feed { fill: currentColor; }
.antenna text { fill: var(--quiet); }
.excluded { opacity: 0.28; }
.excluded .beam, .parked .beam { display: none; }

@media (max-width: 700px) { text { font-size: 24px; } }
@media (prefers-reduced-motion: reduce) {
  .air path { animation: none; }
  .stars, .air, .head { transition: none; }
}
