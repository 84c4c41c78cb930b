.stage { flex: none; position: relative; overflow: clip }
svg { display: block; max-width: none; user-select: none; touch-action: none; cursor: grab }
svg:active { cursor: grabbing }
.lawn { fill: #86a861 }
.parchment { fill: var(--parchment) }
