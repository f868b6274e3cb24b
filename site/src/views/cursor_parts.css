#rail { position: relative; grid-area: rail; height: 22px; margin: 0 var(--bezel); cursor: ew-resize; touch-action: none }

.handle {
  position: absolute;
  inset-block: 0;
  display: grid;
  width: 24px;
  place-items: center;
  border: 1px solid var(--cursor);
  border-radius: 4px 4px 11px 11px;
  background: var(--cursor);
  color: var(--glass);
  font-size: 0.75rem;
  font-weight: 700;
  line-height: 1;
  translate: -50%;
}

.handle.waiting { background: var(--card); color: var(--cursor) }
.cursor-line { position: absolute; inset-block: 0; border-left: 1px dashed var(--cursor) }

.readout { display: flex; flex-wrap: wrap; align-items: center; gap: 2px 12px; font-size: 0.8rem }
.readout > :first-child { flex: 1 1 18rem }
.readout .row { --gap: 4px }
.readout label { align-items: center; margin-left: 6px; font-size: inherit }

dl { display: flex; flex-wrap: wrap; gap: 0 14px; margin: 0; line-height: 1.15 }
dl div { display: flex; gap: 5px; white-space: nowrap }
dt { color: var(--cursor); font-weight: 700 }
dd { margin: 0 }

@media (pointer: coarse) {
  #rail { height: 30px }
}
