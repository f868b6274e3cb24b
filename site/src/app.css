.app { display: flex; flex-direction: column; gap: 10px; padding: 10px 14px 14px }

main {
  --screen-height: 320px;
  display: grid;
  flex: 1;
  gap: 10px;
  grid-template: "scope" "limits" "findings" "instruments" / minmax(0, 1fr);
  min-height: 0;
}

.instruments { display: grid; grid-area: instruments; gap: 10px; grid-template-columns: minmax(0, 1fr) }

/* The switch between the ways of judging stays in the top corner, whichever is chosen. */
@media (min-width: 860px) {
  main { grid-template: "scope limits" auto "scope findings" 1fr "instruments instruments" auto / minmax(0, 1fr) 340px }
}

@media (860px <= width < 1240px) {
  .app { min-height: 100dvh }
  main.by-limits { grid-template: "scope limits" 1fr "findings findings" auto "instruments instruments" auto / minmax(0, 1fr) 340px }
  .instruments { grid-template-columns: minmax(0, 1fr) 340px }
  .instruments > :global(#histogram) { grid-column: 1 / -1 }
}

/* On a desktop the whole instrument fits the window. */
@media (min-width: 1240px) {
  .app { height: 100dvh; min-height: 680px }
  .app:has(.by-limits) { min-height: 740px }
  main { --screen-height: 200px; grid-template-rows: auto minmax(0, 1fr) auto }
  main.by-limits { grid-template: "scope findings limits" minmax(0, 1fr) "instruments instruments instruments" auto / minmax(0, 1fr) 340px 340px }
  main > :global(#findings) { min-height: 0 }
  .instruments { grid-template-columns: minmax(0, 1fr) minmax(470px, 1fr) 340px }
}
