.overview {
  flex: none;
  height: 44px;
  margin-left: var(--axis-width);
  padding: 1px var(--bezel);
  border-radius: 6px;
  background: var(--glass);
}

svg { overflow: visible; cursor: ew-resize; touch-action: pan-y; user-select: none }
.trace { stroke-width: 1; opacity: 0.7 }
.frame { fill: #ffffff14; stroke: #ffffffcc }

/* The strip squashes its drawing to a tenth of the height. */
#overview { --stripe: 20px }
