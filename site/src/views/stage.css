.stage { position: relative; overflow: clip }
svg { display: block; max-width: none; user-select: none }
.lawn { fill: #86a861 }
