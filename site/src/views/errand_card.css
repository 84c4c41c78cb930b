.errand {
  display: flex;
  flex: none;
  flex-direction: column;
  gap: 4px;
  width: clamp(320px, 31%, 440px);
  padding: 8px 14px 10px;
  overflow: auto;
  border: 1px solid var(--rule);
  border-radius: 8px;
  background: #fffdf7;
  box-shadow: 0 2px 6px #3a2a2218;
}

header { display: flex; align-items: center; justify-content: space-between }
p { margin: 0 }
.number { color: var(--faded-ink); font-size: 0.72rem; font-weight: 600; letter-spacing: 0.08em; text-transform: uppercase }
.stars { color: var(--gold); font-size: 1.15rem; line-height: 1; white-space: nowrap }
.lost { color: var(--rule) }

.order { display: flex; flex: 1; gap: 12px }
h2 { margin: 0 0 3px; font: 400 1.2rem/1.2 var(--font-heading); letter-spacing: 0 }
h2 b { color: var(--wine) }
.count { color: var(--faded-ink); font-size: 0.82rem }
.delivered h2 { color: var(--teal); font-size: 1.5rem; font-weight: 700 }

ol { display: flex; flex-wrap: wrap; gap: 4px; margin: 3px 0 0; padding: 0; list-style: none }
li { padding: 1px 8px; border-radius: 11px; background: #f6e8c6; font-size: 0.85rem; font-weight: 600 }
li span { color: var(--faded-ink); font-size: 0.72rem; font-weight: 400 }

button { flex: none; align-self: flex-end }
.mark[aria-pressed="true"] { background: #ffd966; color: var(--ink) }

@media (max-width: 759px) {
  .errand { width: auto; --dish-size: 40px }
  h2 { font-size: 1.05rem }
}
