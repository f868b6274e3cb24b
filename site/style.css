@import "stet/look";

@palette { color: #2fc98a; gray: cool }

/* Each color means one thing, wherever it's used. */
:root {
  --font-size: 14px;
  --spacing: 3.5px;
  --radius: 8px;
  --glass: #050a0c;
  --grid: #16252a;
  --trace: #4be3a0;
  --odd: #ffb547;
  --runt: #ff7096;
  --spike: #3f68ff;
  --spike-tip: #dbe5ff;
  --band: #a99bff;
  --cursor: #5cc8ff;
}

body { font-variant-numeric: tabular-nums }

h2 {
  margin: 0;
  color: var(--muted-foreground);
  font-size: 0.75rem;
  letter-spacing: 0.07em;
  text-transform: uppercase;
}

.panel {
  display: flex;
  flex-direction: column;
  gap: 8px;
  min-width: 0;
  min-height: 0;
  padding: 10px 12px;
  border: 1px solid var(--border);
  border-radius: 10px;
  background: var(--card);
}

.panel > header {
  display: flex;
  flex-wrap: wrap;
  align-items: center;
  justify-content: space-between;
  gap: 6px 12px;
  min-height: 28px;
}

.hint { margin: 0; color: var(--muted-foreground); font-size: 0.78rem }

/* A drawing is stretched to fit its box, but its lines keep their width. */
svg.stretched { display: block; width: 100%; height: 100% }
svg.stretched * { vector-effect: non-scaling-stroke }

.trace {
  fill: color-mix(in srgb, var(--tone, var(--trace)) 22%, transparent);
  stroke: var(--tone, var(--trace));
  stroke-width: 1.5;
  stroke-linecap: round;
  stroke-linejoin: round;
}

/* The page's tables are denser than the package's own. */
.readings { font-size: 0.85rem }
.readings table :is(th, td) { height: auto; padding: 4px 8px }

.odd { --tone: var(--odd) }
.runt { --tone: var(--runt) }
