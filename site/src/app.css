.reunion { display: flex; flex-direction: column; height: 100dvh; overflow: hidden auto; background: var(--paper); color: var(--ink) }

header {
  display: flex;
  flex: none;
  align-items: center;
  gap: 8px;
  height: 52px;
  padding: 0 16px;
}

hgroup { display: flex; flex: 1; align-items: baseline; gap: 14px; min-width: 0; white-space: nowrap }
h1 { margin: 0; font-size: 1.4rem; color: var(--wine) }
hgroup p { margin: 0; color: var(--faded-ink); font-size: 0.9rem }
.search { width: clamp(110px, 22vw, 280px) }
.search :global(input) { width: 100% }

.cards { display: flex; flex: 1; gap: 24px; min-height: 220px; padding: 4px 16px 12px }

@media (min-width: 1000px) and (max-width: 1099px) {
  .search { width: 150px }
}

@media (max-width: 999px) {
  hgroup p, .label { display: none }
}

@media (max-width: 759px) {
  header { gap: 0; padding: 0 4px 0 12px }
  header button { padding-inline: 7px }
  h1 { font-size: min(1rem, 4.5vw); line-height: 1.05; white-space: normal }
  .search { width: min(124px, 34vw); margin-inline: 4px }
  .cards { flex-direction: column; gap: 12px; overflow: auto; padding: 8px 12px 16px }
}
