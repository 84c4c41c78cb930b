.overview { display: flex; flex: none; align-items: center; gap: 14px; height: 44px; padding: 4px 16px 0 }
.zoom > :global(*) { position: static }

.strip { position: relative; flex: 1; height: 14px }
.strip:has(:focus-visible) { outline: 2px solid var(--wine); outline-offset: 6px }
svg { display: block; width: 100%; height: 100%; overflow: visible }
.band { stroke: var(--branch); stroke-width: 10; opacity: 0.7; shape-rendering: crispEdges }
.ticks { stroke: var(--ink); stroke-width: 2; vector-effect: non-scaling-stroke }

.window, .pin { position: absolute; translate: -50% }
.window { inset-block: -5px; min-width: 14px; border: 2px solid var(--ink); border-radius: 5px }
.pin { top: 2px; width: 10px; height: 10px; border: 1.5px solid #fff; border-radius: 50% }
.yours { background: var(--teal) }
.theirs { background: var(--wine) }

/* It overhangs by half of its thumb, so that the thumb's middle lines up with the picture. */
input { position: absolute; inset: -12px -8px; width: calc(100% + 16px); max-width: none; height: 38px; margin: 0; opacity: 0; cursor: pointer }

@media (forced-colors: active) {
  .pin { forced-color-adjust: none }
  .ticks { stroke: CanvasText }
}

@media (max-width: 759px) {
  .overview { gap: 10px; padding-inline: 12px }
}
