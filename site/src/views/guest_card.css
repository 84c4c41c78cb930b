.guest-card { display: flex; flex: 1; gap: 12px 24px; min-width: 0; outline: none; overflow: auto; padding: 3px }
h2 { margin: 0; font: 700 1.35rem/1.2 var(--font-heading) }
h2 small { color: var(--faded-ink); font: 0.8rem var(--font-sans); letter-spacing: 0; margin-left: 4px }
p { margin: 0 }

.welcome { display: flex; align-items: center; gap: 24px; margin: auto; --avatar-size: 124px }
.welcome h2 { margin-bottom: 8px; font-size: 1.45rem }
.welcome p { line-height: 1.7 }
.welcome button { margin-top: 6px }

.about { display: flex; flex: 1; flex-direction: column; justify-content: space-between; gap: 8px; min-width: 0 }
.relation { color: var(--wine); font: 700 1.2rem/1.3 var(--font-heading) }
.also, .looks { color: var(--faded-ink); font-size: 0.82rem; line-height: 1.35 }
.said { margin-top: 5px; line-height: 1.3 }
.said button { font-weight: 700; white-space: nowrap }
.reply { margin-right: 8px; font: italic 1.06rem/1.3 var(--font-heading) }
.choices { display: flex; flex-wrap: wrap; gap: 6px }

.descent { display: flex; flex: none; flex-direction: column; justify-content: space-between; gap: 6px; width: min(50%, 520px) }

@media (max-width: 1099px) {
  .guest-card { flex-direction: column }
  .about { flex: none }
  .descent { width: auto }
}

@media (max-width: 759px) {
  /* A search scrolls here, and leaves room above for the sign that leads back to the errand. */
  .guest-card { flex: none; overflow: visible; padding-bottom: 48px; scroll-margin-top: 1.5rem }

  /* The card may be scrolled out of sight, but what can be done with the guest stays at hand. */
  .choices {
    position: fixed;
    inset: auto 0 0;
    z-index: 2;
    flex-wrap: nowrap;
    gap: 4px;
    padding: 8px;
    border-top: 1px solid var(--rule);
    background: var(--paper);
  }

  .choices button { flex: auto; padding-inline: 4px; line-height: 1.1; white-space: normal }
  .choices :global(svg) { display: none }
  .welcome { gap: 14px; --avatar-size: 64px }
  .welcome h2 { font-size: 1.1rem }
  .welcome p { font-size: 0.9rem; line-height: 1.4 }
}
