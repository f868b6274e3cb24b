.app { display: flex; flex-direction: column; gap: 10px; padding: 10px 14px 14px }

main { display: grid; flex: 1; gap: 10px; grid-template-columns: minmax(0, 1fr); min-height: 0 }

.instruments { display: grid; grid-column: 1 / -1; gap: 10px; grid-template-columns: minmax(0, 1fr) }

/* On a desktop the whole instrument fits the window. */
@media (min-width: 1240px) {
  .app { height: 100dvh; min-height: 680px }
  main { grid-template: minmax(0, 1fr) auto / minmax(0, 1fr) 340px }
  .instruments { grid-template-columns: minmax(0, 1fr) minmax(470px, 1fr) 340px }
}
