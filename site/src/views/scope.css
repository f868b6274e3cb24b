.scope { --axis-width: 46px; --bezel: 4px; grid-area: scope; gap: 6px }
.buttons { display: flex; align-items: center; gap: 4px }
.tour { flex: 1 1 0 }
#stop { margin: 0 0 0 8px; line-height: 1.2 }
#stop strong { color: var(--tone, var(--trace)); font-size: 1.05rem }
#stop .muted { margin-left: 6px; font-size: 0.85rem; white-space: nowrap }

@media (max-width: 560px) {
  .scope { --axis-width: 38px }
  .tour { min-height: 54px }
  #stop { font-size: 0.85rem }
  #stop strong, #stop .muted { display: block; margin: 0 }
}
