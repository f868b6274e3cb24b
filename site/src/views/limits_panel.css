#limits { grid-area: limits; gap: 4px; padding-block: 6px }
#limits > header { display: grid; grid-template: minmax(28px, auto) / minmax(0, 1fr) auto; row-gap: 0 }

/* The verdict shares a row with the switch, and its warning goes under both. */
#limits [role="status"] { display: contents }
.doubt { grid-area: 2 / 1 / 3 / 3; margin: 2px 0; color: var(--odd); font-size: 0.78rem; line-height: 1.25 }

#verdict { display: block; color: var(--muted-foreground); line-height: 1 }
#verdict.passed { color: var(--trace); font-size: 1.3rem }
#verdict.failed { color: var(--odd); font-size: 1.3rem }

.sides, .quantity { display: grid; grid-template-columns: 1fr 1fr; column-gap: 6px; font-size: 0.8rem; line-height: 15px }
.sides { padding-bottom: 2px; border-bottom: 1px solid var(--border); color: var(--muted-foreground) }
.quantities { display: grid; align-content: start; gap: 3px; margin-inline: -12px; padding: 0 12px 4px }

/* A refusal or a tally comes as a field loses the focus, often in mid-click, so each has its room. */
.quantity { grid-template-rows: 15px 26px }
.name { grid-area: 1 / 1; font-weight: 500 }
.refusal { grid-area: 1 / 1 / 2 / 3; margin: 0; font-size: 0.72rem; text-align: right; white-space: nowrap }
.refusal.min { margin-left: 4.9rem; text-align: left }

.field { display: flex; grid-row: 2; align-items: center; gap: 4px; min-width: 0 }
.field.min { grid-column: 1 }
.field.max { grid-column: 2 }
.field input { flex: none; width: 68px; height: 26px; min-height: 0; padding: 0 5px }
.field input::placeholder { opacity: 0.6; text-align: right }
.field small { color: var(--tone, var(--muted-foreground)); font-size: 0.68rem; line-height: 1.1 }

/* Fingers need larger fields, and a phone has no room for a tally beside one. */
@media (max-width: 520px) {
  .quantity { grid-template-rows: 17px 52px }
  .max-only .name { grid-row: 2; line-height: 34px }
  .field { flex-direction: column; align-items: stretch; gap: 2px }
  .field input { width: 100%; height: 34px }
  .field small { white-space: nowrap }
}

/* The verdict stays in sight while the page scrolls through the fields. */
@media (width < 860px) {
  #limits > header { position: sticky; top: 0; z-index: 1; background: var(--card) }
  .field input { scroll-margin-top: 60px }
  #limits:has(.doubt) .field input { scroll-margin-top: 95px }
}

/* Beside the screen, the fields scroll under the verdict. */
@media (min-width: 860px) {
  .quantities { flex: 1; contain: size; overflow-y: auto; scroll-padding-block: 18px 4px }
  .max-only { grid-template-rows: 15px 13px; margin-top: 2px }
  .max-only .field { grid-row: 1 / 3 }
  .max-only .refusal { grid-area: 2 / 1; line-height: 13px; text-align: left }
}
