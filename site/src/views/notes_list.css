.notes-list { width: min(640px, 94vw); max-width: none; background: var(--paper); color: var(--ink) }
.notes-list :global(:is(div, table, tr, th, td)) { background-color: transparent }
header { display: flex; align-items: center; justify-content: space-between; gap: 12px }
h2 { margin: 0; color: var(--wine); font: 700 1.6rem var(--font-heading) }
p { margin: 4px 0 12px; color: var(--faded-ink) }
.dish-name { display: inline-flex; align-items: center; gap: 8px; vertical-align: middle; --dish-size: 30px }
