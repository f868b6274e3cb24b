.scope { --axis-width: 46px; --bezel: 4px; gap: 6px }
.buttons { display: flex; align-items: center; gap: 4px }
.tour { flex: 1 1 20rem }
#stop { margin: 0 0 0 8px }
#stop strong { color: var(--tone, var(--trace)); font-size: 1.05rem }
#stop .muted { margin-left: 6px; font-size: 0.85rem; white-space: nowrap }
