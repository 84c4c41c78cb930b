.family-list { --dialog-width: 540px }

/* A long name wraps beside the button. */
.family-list :global(header) { flex-wrap: nowrap }
.family-list :global(h2) { font-size: 1.35rem; line-height: 1.15 }

p { margin: 8px 0 0; color: var(--faded-ink) }

ul { columns: 200px; margin: 10px -6px 0; padding: 0; list-style: none; --avatar-size: 40px }
li { break-inside: avoid }
li button { display: flex; align-items: center; justify-content: start; gap: 12px; width: 100%; padding: 6px; border-radius: 8px; text-align: start }
li button:hover { background: #f6e8c6 }
li span { display: grid; line-height: 1.25 }
b { font-family: var(--font-heading); font-size: 1.05rem }
small { color: var(--faded-ink) }
.player { --avatar-ring: var(--teal) }
