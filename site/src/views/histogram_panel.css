.bars { display: flex; flex: 1; gap: 1px; min-height: 100px; padding: 8px 4px 0; border-radius: 6px; background: var(--glass) }

/* The whole height of a slot takes the click, since the bars that matter are the shortest. */
.slot { position: relative; flex: 1; min-width: 0; margin: 0; padding: 0; border-radius: 2px }
button.slot { cursor: pointer }
button.slot:hover { background: #ffffff14 }
button.slot[aria-pressed="true"] { background: #ffffff24; box-shadow: inset 0 0 0 1px #ffffff99 }

.bar { position: absolute; inset: auto 0 0; border-radius: 2px 2px 0 0; background: var(--tone, var(--trace)) }

.axis { display: flex; justify-content: space-between; margin-top: -5px; color: var(--muted-foreground); font-size: 0.7rem }

.zoom { display: flex; align-items: center; justify-content: space-between; gap: 8px }
.zoom-buttons { display: flex; flex: none; gap: 6px }

.segmented { flex-wrap: wrap; max-width: 100% }
.segmented button { padding-inline: 6px }

@media (max-width: 520px) {
  .segmented { display: grid; grid-template-columns: repeat(3, 1fr); width: 100% }
}
