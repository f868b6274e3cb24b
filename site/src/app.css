.app { display: flex; flex-direction: column; gap: 10px; padding: 10px 14px 14px }

main { --screen-height: 320px; display: grid; flex: 1; gap: 10px; grid-template-columns: minmax(0, 1fr); min-height: 0 }

.instruments { display: grid; grid-column: 1 / -1; gap: 10px; grid-template-columns: minmax(0, 1fr) }

@media (860px <= width < 1240px) {
  .app { min-height: 100dvh }
  main { grid-template-rows: 1fr auto }
  main, .instruments { grid-template-columns: minmax(0, 1fr) 340px }
  .instruments > :global(#histogram) { grid-column: 1 / -1 }
}

/* On a desktop the whole instrument fits the window. */
@media (min-width: 1240px) {
  .app { height: 100dvh; min-height: 680px }
  main { --screen-height: 200px; grid-template: minmax(0, 1fr) auto / minmax(0, 1fr) 340px }
  .instruments { grid-template-columns: minmax(0, 1fr) minmax(470px, 1fr) 340px }
}
