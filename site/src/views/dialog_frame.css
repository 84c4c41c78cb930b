.dialog-frame { width: min(var(--dialog-width), 94vw); max-width: none; background: var(--paper); color: var(--ink) }
header { display: flex; align-items: center; justify-content: space-between; gap: 12px }
h2 { margin: 0; color: var(--wine); font: 700 1.6rem var(--font-heading) }
