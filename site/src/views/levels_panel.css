#levels { gap: 5px }
.smooth { display: flex; align-items: center; gap: 8px; font-size: 0.85rem }
.smooth .segmented { margin-left: auto }
.smooth button { min-width: 38px }
.pair { display: grid; grid-template-columns: 1fr 1fr; gap: 10px; font-size: 0.85rem }
.pair input { width: 100%; min-width: 0 }
.band { display: grid; gap: 4px; font-size: 0.85rem }

/* A refusal comes as a field loses the focus, often in mid-click, so it mustn't move anything. */
.remark { min-height: 2lh; font-size: 0.78rem; line-height: 1.25 }
.remark p { margin: 0 }
