.branch { fill: none; stroke: var(--branch); stroke-linecap: round; vector-effect: non-scaling-stroke }
.stray { stroke: var(--faded-ink); stroke-width: 0.8; opacity: 0.16 }
.weddings { stroke: #b7a37e; stroke-width: 2 }
.thread { stroke: var(--faded-ink); opacity: 0.13 }
.marriage { stroke: var(--faded-ink); stroke-width: 2.5 }

.relative { cursor: pointer }
.ring { fill: none; stroke: var(--faded-ink); stroke-width: 5 }
.married-in .ring { stroke: #d8c6a2 }
.player .ring { stroke: var(--teal); stroke-width: 12 }

.relative text {
  fill: var(--ink);
  stroke: var(--parchment);
  stroke-width: 3;
  stroke-linejoin: round;
  paint-order: stroke;
  font: 600 11px var(--font-heading);
  text-anchor: middle;
}

.legend {
  position: absolute;
  inset: 0 12px auto;
  display: flex;
  align-items: center;
  gap: 10px;
  pointer-events: none;
}

.legend .segmented { flex: none; pointer-events: auto }
.legend button { min-height: 24px; padding-block: 0 }

.legend p {
  display: flex;
  flex-wrap: wrap;
  gap: 0 9px;
  margin: 0;
  color: var(--faded-ink);
  font-size: 0.75rem;
}

.legend span { color: var(--ink) }

.legend span::before {
  content: "";
  display: inline-block;
  width: 9px;
  height: 9px;
  margin-right: 3px;
  border-radius: 50%;
  background: var(--branch);
  forced-color-adjust: none; /* A high-contrast theme leaves the branches their colors too. */
}

.route, .route-edge { fill: none; stroke-linecap: round; vector-effect: non-scaling-stroke }
.route-edge { stroke: var(--parchment); stroke-width: 9 }
.route { stroke: var(--wine); stroke-width: 4.5 }
.on-route .ring { stroke: var(--wine); stroke-width: 8 }
.chosen .ring { stroke-width: 16 }
.player.on-route .ring { stroke: var(--teal); stroke-width: 14 }

/* A tap on a face greets that guest, even through a mark. */
.marks, .mark-edges { stroke-linecap: round; vector-effect: non-scaling-stroke; pointer-events: none }
.mark-edges { stroke: var(--ink); stroke-width: 12 }
.marks { stroke: #ffd966; stroke-width: 9 }
.glow { fill: #ffd966; stroke: var(--ink); stroke-width: 3 }

@media (max-width: 759px) {
  .legend { inset-inline: 6px; gap: 6px }
  .legend button { padding-inline: 6px; font-size: 0.72rem }
  .legend p { gap: 0 5px; font-size: 0.62rem; line-height: 1.2 }
  .legend span::before { width: 7px; height: 7px; margin-right: 2px }
}
