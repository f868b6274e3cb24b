.screen {
  display: grid;
  flex: 1;
  grid-template:
    "breaches breaches" auto
    ". rail" auto
    "volts glass" minmax(0, 1fr)
    ". times" 18px / var(--axis-width) minmax(0, 1fr);
  min-height: var(--screen-height);
  contain: size;
  user-select: none;
}

/* The trace may spill into the padding, so that a spike at the very edge still shows. */
.glass {
  position: relative;
  grid-area: glass;
  overflow: hidden;
  padding: 0 var(--bezel);
  border-radius: 6px;
  background: radial-gradient(ellipse at center, #0a1618, var(--glass));
}

.glass > svg { overflow: visible; cursor: grab; touch-action: pan-y }
.glass > svg:active { cursor: grabbing }
.overlay { position: absolute; inset: 0 var(--bezel); container-type: inline-size; pointer-events: none }
.grid { stroke: var(--grid) }
.dead-band { fill: var(--band); fill-opacity: 0.07; stroke: var(--band); stroke-opacity: 0.3 }
.band-label { position: absolute; right: 6px; color: var(--band); font-size: 0.7rem }
.level { stroke: #8fa8ad; stroke-dasharray: 2 5; opacity: 0.7 }
.trace.dots { stroke-width: 5 }

.voltage-axis, .time-axis { position: relative; color: var(--muted-foreground); font-size: 0.7rem; white-space: nowrap }
.voltage-axis { grid-area: volts }
.voltage-axis span { position: absolute; right: 6px; translate: 0 -50% }
.time-axis { grid-area: times; margin: 0 var(--bezel) }
.time-axis span { position: absolute; top: 3px; translate: -50% }
