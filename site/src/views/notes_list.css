.notes-list { --dialog-width: 640px }
.notes-list :global(:is(div, table, tr, th, td)) { background-color: transparent }
p { margin: 4px 0 12px; color: var(--faded-ink) }
.dish-name { display: inline-flex; align-items: center; gap: 8px; vertical-align: middle; --dish-size: 30px }
