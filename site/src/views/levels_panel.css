.pair { display: grid; grid-template-columns: 1fr 1fr; gap: 10px; font-size: 0.85rem }
.pair input { width: 100%; min-width: 0 }
.band { display: grid; gap: 4px; margin-top: 4px; font-size: 0.85rem }
