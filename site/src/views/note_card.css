.note { outline: none; --dish-size: 40px }
.note.delivered :global(.order p) { font-size: 0.9rem; line-height: 1.25 }
.writer { font: inherit }
.put-down { margin: 0 14px 0 auto; font-size: 0.85rem; line-height: 1.3 }
.costly::after { content: "−★" / ""; display: inline-block; margin-left: 3px; color: var(--faded-ink); font-size: 0.7rem }
.spelled-out { margin: 0; outline: none; color: var(--teal); font-size: 0.85rem; font-weight: 600; line-height: 1.25 }
