.match { display: flex; align-items: center; gap: 10px; padding: 2px; --avatar-size: 32px }
.match div { display: grid; line-height: 1.25 }
small { color: var(--faded-ink) }
