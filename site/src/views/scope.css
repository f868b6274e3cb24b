.scope { --axis-width: 46px; --bezel: 4px; gap: 6px }
