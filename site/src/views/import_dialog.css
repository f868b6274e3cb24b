textarea { height: 8rem; field-sizing: fixed; font-family: ui-monospace, monospace }
figure { display: grid; gap: 6px; margin: 0 }
figure svg.stretched { height: 76px; padding: 4px; border-radius: 6px; background: var(--glass); overflow: visible }
strong { overflow-wrap: anywhere }
