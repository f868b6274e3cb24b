.trace.ghost { --tone: #c9d6da; stroke-width: 1; opacity: 0.5 }
.trace.suspect { stroke-width: 2 }

/* Amber is painted again over pink, in stripes, so that both show wherever they overlap. */
.trace.stripes {
  --tone: var(--odd);
  fill: none;
  mask: repeating-linear-gradient(#000 0 var(--stripe, 3px), #0000 0 calc(2 * var(--stripe, 3px))) view-box no-clip;
}

/* Noise makes thousands of these, and round ends or soft edges are slow to paint. */
.spike { fill: none; stroke: var(--spike); stroke-width: 2; stroke-linecap: square; shape-rendering: crispEdges }
.spike.tips { stroke: var(--spike-tip); stroke-width: 4; stroke-linecap: butt }
#odd-tips { stroke: var(--odd) }
#runt-tips { stroke: var(--runt) }

.selection {
  position: absolute;
  inset-block: 0;
  background: linear-gradient(transparent, color-mix(in srgb, var(--tone, var(--trace)) 14%, transparent));
  border-bottom: 2px solid var(--tone, var(--trace));
}

.selection span {
  position: absolute;
  bottom: 1px;
  left: 50%;
  padding: 0 4px;
  border-radius: 3px;
  background: #050a0cb3;
  line-height: 1.3;
  color: var(--tone, var(--trace));
  font-size: 0.75rem;
  white-space: nowrap;

  /* It's centered, unless that would take it past a side of the screen. */
  translate: clamp(-1 * var(--middle), -50%, 100cqw - var(--middle) - 100%);
}

.legend { position: absolute; top: 6px; right: 8px; display: flex; align-items: center; gap: 6px }
.legend::before { content: ""; width: 18px; border-top: 2px solid #c9d6da66 }

/* It takes its room from the trace, so that nothing around the screen moves. */
#breaches { display: flex; grid-area: breaches; flex-wrap: wrap; gap: 2px 4px; margin: 0 0 4px; padding: 0; list-style: none }

#breaches li {
  max-width: 100%;
  margin: 0;
  padding: 1px 6px;
  overflow: hidden;
  border-radius: 4px;
  background: color-mix(in srgb, var(--tone) 14%, transparent);
  color: var(--tone);
  font-size: 0.75rem;
  line-height: 1.25;
  text-overflow: ellipsis;
  white-space: nowrap;
}
