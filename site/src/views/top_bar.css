header { display: flex; flex-wrap: wrap; align-items: center; gap: 8px 16px; }
h1 { display: flex; align-items: center; gap: 10px; font-size: 1.1rem; }
h1 :global(svg) { color: var(--usable); font-size: 1.3rem; }

.clock { display: flex; flex: 1; align-items: baseline; gap: 10px; min-width: 19rem; color: var(--quiet); }
time { font: 600 1.5rem var(--figures); color: var(--foreground); }

.controls { display: flex; flex-wrap: wrap; align-items: center; gap: 8px 14px; }

/* The mark of practice takes its room from the gaps and the title, so that the bar keeps to one row. */
@media (min-width: 1151px) {
  header:has(#practice) { column-gap: 10px; }
  header:has(#practice) h1 { flex: 1000 1 10rem; max-width: max-content; line-height: 1; }
}

@media (max-width: 700px) {
  header { gap: 6px; }
  h1 { flex: 1; font-size: 1rem; }
  .clock, .controls { flex-basis: 100%; order: 1; min-width: 0; }
  .controls { justify-content: space-between; gap: 4px; }
  .controls label { gap: 5px; font-size: 12px; }
  #night-name { display: none; }
}
