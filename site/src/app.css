.app { display: flex; flex-direction: column; gap: 10px; min-height: 100dvh; padding: 10px 14px 14px }

main { display: grid; flex: 1; gap: 10px; grid-template-columns: minmax(0, 1fr); min-height: 0 }
