.errand {
  display: flex;
  flex: none;
  flex-direction: column;
  gap: 4px;
  width: clamp(320px, 31%, 440px);
  padding: 8px 14px;
  overflow: auto;
  border: 1px solid var(--rule);
  border-radius: 8px;
  background: #fffdf7;
  box-shadow: 0 2px 6px #3a2a2218;
}

/* In a low window, a delivered card grows rather than scroll its own stars away. */
.delivered { min-height: min-content }

header { display: flex; align-items: center; justify-content: space-between }
p { margin: 0 }
.number { color: var(--faded-ink); font-size: 0.72rem; font-weight: 600; letter-spacing: 0.08em; text-transform: uppercase }

.order { display: flex; align-items: center; gap: 12px }
h2 { margin: 0 0 2px; font: 400 1.05rem/1.15 var(--font-heading); letter-spacing: 0 }
h2 b { color: var(--wine) }
.count { display: flex; flex-wrap: wrap; align-items: baseline; gap: 0 6px; color: var(--faded-ink); font-size: 0.85rem }
.count :global(button) { font-size: inherit }
.delivered h2 { color: var(--teal); font-size: 1.5rem; font-weight: 700 }
footer { display: flex; flex: none; flex-wrap: wrap; gap: 6px; margin-top: auto }

.details { display: flex; flex-wrap: wrap; align-items: baseline; gap: 3px 4px; outline: none }
.details p { margin-right: 2px; font: italic 1rem var(--font-heading) }
ol { display: contents; list-style: none }
li { padding: 1px 8px; border-radius: 11px; background: #f6e8c6; font-size: 0.85rem; font-weight: 600; line-height: 1.25 }
li span { color: var(--faded-ink); font-size: 0.72rem; font-weight: 400; white-space: nowrap }

/* This fits two details to a row, and so six in the room that viewport.stet leaves. */
@media (min-width: 1024px) {
  .errand { min-width: 390px }
}

@media (max-width: 759px) {
  .errand { width: auto; --dish-size: 40px }

  /* What's scrolled to has to clear the guest's buttons, which are taller on a touch screen. */
  .errand, .details, li, .errand :global(.spelled-out), footer, footer :global(button) {
    scroll-margin-bottom: 3.25rem;

    @media (pointer: coarse) { scroll-margin-bottom: 4rem }
  }
}
