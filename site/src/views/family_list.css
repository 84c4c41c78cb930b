.family-list { width: min(540px, 94vw); max-width: none; background: var(--paper); color: var(--ink) }
header { display: flex; flex-wrap: nowrap; align-items: center; justify-content: space-between; gap: 12px }
h2 { margin: 0; color: var(--wine); font: 700 1.35rem/1.15 var(--font-heading) }
p { margin: 8px 0 0; color: var(--faded-ink) }

ul { columns: 200px; margin: 10px -6px 0; padding: 0; list-style: none; --avatar-size: 40px }
li { break-inside: avoid }
li button { display: flex; align-items: center; justify-content: start; gap: 12px; width: 100%; padding: 6px; border-radius: 8px; text-align: start }
li button:hover { background: #f6e8c6 }
li span { display: grid; line-height: 1.25 }
b { font-family: var(--font-heading); font-size: 1.05rem }
small { color: var(--faded-ink) }
.player { --avatar-ring: var(--teal) }
