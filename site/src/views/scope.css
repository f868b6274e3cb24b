.scope { --axis-width: 46px; --bezel: 4px; gap: 6px }
.buttons { display: flex; align-items: center; gap: 4px }
