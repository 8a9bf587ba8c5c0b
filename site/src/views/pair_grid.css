.grid { display: grid; grid-template: repeat(8, minmax(30px, 1fr)) / repeat(8, minmax(0, 1fr)); flex: 1; gap: 2px; }
.grid > * { display: grid; place-items: center; border-radius: 4px; }

.cell {
  background: color-mix(in oklab, var(--ink) calc(15% + var(--fill) * 0.35), var(--well));
  font: 0.8rem var(--figures);
  transition: background-color 0.25s;
}
.wobble { --ink: var(--usable); }
.drift { --ink: var(--waiting); }
.wobble.over { background: var(--uncalibrated); }
.drift.over { background: var(--drifted); }
.over { color: var(--night); font-weight: 700; }

.cell.removed { background: repeating-linear-gradient(135deg, var(--well) 0 4px, #18213b 4px 6px); color: #8491b1; font-weight: 400; }
.cell.removed.over { color: #d9798f; }

.legend { display: flex; justify-content: space-between; }
.legend :first-child { color: var(--usable); }
.legend :last-child { color: #8fb2ff; }
