.console {
  --tone: var(--line);
  border-color: var(--tone);
  box-shadow: 0 0 28px -14px var(--tone);
  transition: border-color 0.3s, box-shadow 0.3s;
}
.console[data-tone="good"] { --tone: var(--usable); }
.console[data-tone="urgent"] { --tone: var(--calibrating); }

/* The message has room for a reason and a suggestion, so that the panels below it seldom move. */
.message { display: grid; align-content: start; gap: 6px; min-height: 9.75rem; }
h2 { font-size: 1.15rem; letter-spacing: -0.01em; text-transform: none; color: var(--foreground); }
.console[data-tone="good"] h2, .console[data-tone="urgent"] h2 { color: var(--tone); }
p { color: var(--quiet); }
.caution { color: var(--drifted); }
strong { color: var(--foreground); }

.suggestions { display: grid; justify-items: start; gap: 8px; }
.console[data-tone="urgent"] .suggestions button { background: var(--tone); color: var(--night); font-weight: 650; }
ul { margin: 0; padding: 0; list-style: none; }

/* The buttons are above the message, so they stay under the pointer however long it grows. */
.orders { display: flex; order: -1; gap: 8px; }
.orders button { min-height: 2.6rem; }
.lead { flex: 1; font-size: 1rem; font-weight: 650; }
/* The second button is as wide for "Call it off" as for "Keep going". */
.lead + button { min-width: 6.5rem; }

@media (min-width: 640px) and (max-width: 1150px) {
  .console { flex-direction: row; align-items: start; gap: 20px; }
  .message { flex: 1; min-height: 9rem; }
  .orders { flex: 0 0 21rem; order: 0; }
}
