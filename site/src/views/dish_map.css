.map { position: relative; width: 100%; max-width: 250px; margin: auto; }
svg { display: block; width: 100%; }

line { stroke: var(--turning); stroke-width: 0.4; }
line.steady { stroke: var(--usable); opacity: 0.5; }
line.unsteady { stroke: var(--uncalibrated); stroke-width: 0.8; stroke-dasharray: 2.4 1.2; }

.dish {
  position: absolute;
  display: grid;
  place-items: center;
  width: 32px;
  height: 32px;
  padding: 0;
  translate: -50% -50%;
  border: 2px solid var(--panel);
  border-radius: 50%;
  background: #dbe5ff;
  color: var(--night);
  font-weight: 700;
}
.dish:hover { scale: 1.12; }
.dish[aria-pressed="false"] { border: 1px dashed var(--quiet); background: var(--panel); color: var(--quiet); text-decoration: line-through; }
.dish.accused { background: var(--uncalibrated); box-shadow: 0 0 0 5px #ff5d7a44; }
