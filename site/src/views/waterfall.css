.waterfall { position: relative; display: grid; place-items: center; flex: 1; min-height: 150px; overflow: hidden; border-radius: 6px; background: var(--well); }
svg { position: absolute; width: 100%; height: 100%; shape-rendering: crispEdges; }

.waterfall .note { padding: 0 2rem; text-align: center; }

rect { fill: var(--waiting); }
rect.noisy { fill: var(--swamped); }
rect.dropped { opacity: 0.35; }

.switches { display: grid; grid-template-columns: repeat(8, minmax(0, 1fr)); margin-top: -4px; }
.channel {
  display: grid;
  place-items: center;
  width: auto;
  height: 32px;
  margin: 0 2px;
  padding: 0;
  border-radius: 6px;
  background: #dbe5ff;
  color: var(--night);
  font-weight: 700;
}
.channel:hover { scale: 1.08; }
.channel[aria-pressed="false"] { border: 1px dashed var(--quiet); background: none; color: var(--quiet); text-decoration: line-through; }
.channel.accused { background: var(--swamped); box-shadow: 0 0 0 4px #d987ff44; }
