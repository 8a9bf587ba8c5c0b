.programs { display: grid; grid-template-columns: repeat(auto-fit, minmax(11rem, 1fr)); gap: 8px; }
.program {
  display: grid;
  align-content: start;
  justify-content: start;
  gap: 3px;
  height: auto;
  padding: 10px 12px;
  border: 1px solid var(--border);
  border-radius: 10px;
  text-align: start;
  white-space: normal;
}
.program[aria-pressed="true"] { border-color: var(--usable); background: #3ddbb418; }
.best { font-size: 0.85rem; color: var(--calibrating); }

.sky { display: grid; grid-template-columns: 1fr auto; align-items: end; gap: 6px 8px; }
.sky .note { grid-column: 1 / -1; }

.open { margin-inline-end: auto; }
