#findings { grid-area: findings; position: relative; contain: size; min-height: 340px; padding-top: 4px }
#findings :global([role="tablist"]) { margin-right: 28px }
.download { position: absolute; top: 8px; right: 8px }
.rows { display: flex; flex: 1; flex-direction: column; min-height: 0; margin: 0; padding: 0 }
.readings { max-height: 100% }
.note { display: flex; justify-content: space-between; gap: 8px; padding: 0 4px 6px }

.count { color: var(--trace); font-weight: 600 }
.count.suspects { color: var(--odd) }
.count.runts { color: var(--runt) }

.finding { display: flex; align-items: center; gap: 10px; text-align: start; white-space: nowrap }
.finding strong { font-weight: 500 }
.finding small { display: block; color: var(--muted-foreground) }
.finding small.breach { line-height: 1.15; white-space: normal }
.finding svg.stretched { flex: none; width: 64px; height: 32px; border-radius: 4px; background: var(--glass) }
.finding .trace { stroke-width: 1.2 }
