@import "stet/look";

@palette { color: #3ddbb4; gray: cool }

:root {
  --font-size: 14px;
  --figures: ui-monospace, "SF Mono", "Cascadia Mono", "DejaVu Sans Mono", monospace;
  --night: #070b18;
  --panel: #0f1629;
  --well: #090e1d;
  --line: #222d4a;
  --quiet: #9aa8c7;

  /* Each fate of the data has one color, wherever it's drawn. */
  --usable: #3ddbb4;
  --waiting: #5b8def;
  --turning: #566180;
  --calibrating: #ffc857;
  --excluded: #323c59;
  --dropped: #8f9bba;
  --swamped: #d987ff;
  --uncalibrated: #ff5d7a;
  --drifted: #ff9550;
}

html, body { background: var(--night); }

/* The look's controls and dialogs take the night's blues in place of its grays. The tables
   go by the root's. */
:root:has(.dark), .dark { --background: #0f1629; --card: #0f1629; --popover: #141d36; --muted: #1a2440; --accent: #1f2b4d; --secondary: #1a2440; --border: #2b3860; }

h1, h2, h3, p { margin: 0; }

.page { display: grid; gap: 12px; max-width: 1560px; margin: 0 auto; padding: 12px 16px 16px; background: none; }

main { display: grid; grid-template-columns: minmax(0, 1fr) 350px; gap: 12px; }
.workspace, .sidebar { display: flex; flex-direction: column; gap: 12px; min-width: 0; }
.instruments { display: grid; grid-template-columns: repeat(3, minmax(0, 1fr)); gap: 12px; }

.panel {
  display: flex;
  flex-direction: column;
  gap: 10px;
  min-width: 0;
  padding: 12px 14px;
  border: 1px solid var(--line);
  border-radius: 12px;
  background: var(--panel);
}
.panel > header { display: flex; flex-wrap: wrap; justify-content: space-between; align-items: center; gap: 0 12px; min-height: 1.3rem; }
.panel header h2 { font-size: 0.8rem; letter-spacing: 0.08em; text-transform: uppercase; }
.note { font-size: 0.85rem; color: var(--quiet); }

[data-fate="usable"] { --fate: var(--usable); }
[data-fate="waiting"] { --fate: var(--waiting); }
[data-fate="turning"] { --fate: var(--turning); }
[data-fate="calibrating"] { --fate: var(--calibrating); }
[data-fate="excluded"] { --fate: var(--excluded); }
[data-fate="dropped"] { --fate: var(--dropped); }
[data-fate="swamped"] { --fate: var(--swamped); }
[data-fate="uncalibrated"] { --fate: var(--uncalibrated); }
[data-fate="drifted"] { --fate: var(--drifted); }

/* On a smaller screen the panels share one grid, and the console's advice stays in view. */
@media (max-width: 1150px) {
  main { grid-template-columns: repeat(auto-fit, minmax(min(300px, 100%), 1fr)); }
  .workspace, .sidebar, .instruments { display: contents; }
  .scene { order: -2; }
  .console { order: -1; }
  .logbook { order: 1; }
  .scene, .console, .logbook { grid-column: 1 / -1; }
}
@media (max-width: 1150px) and (min-height: 600px) { .console { position: sticky; top: 6px; z-index: 1; } }
@media (max-width: 500px) { .page { padding: 10px; } }
