.hair { fill: var(--hair) }
.clothes { fill: var(--outfit) }
.skin { fill: var(--skin) }
.tabletop { fill: var(--cloth) }
.drape { fill: var(--drape) }
.trim { fill: var(--wine) }
.plates { stroke: #b7cbdc; stroke-width: 18; stroke-dasharray: 44 56 }
