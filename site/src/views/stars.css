.stars { color: var(--gold); font-size: 1.15rem; line-height: 1; white-space: nowrap }
.lost { color: var(--faded-ink) }
