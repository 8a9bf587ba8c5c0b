canvas { display: block; width: 100%; aspect-ratio: 1; border-radius: 8px; background: #040510; }

.panel { flex-direction: row; align-items: center; gap: 14px; }
.frame { flex: 0 0 190px; }
.caption { display: grid; gap: 6px; }
