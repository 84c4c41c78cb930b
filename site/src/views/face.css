.skin { fill: var(--skin) }
.shaded { fill: var(--shade) }
.hair { fill: var(--hair) }
.hair.back { fill: color-mix(in oklab, var(--hair), #000 12%) }
.clothes { fill: var(--outfit) }
.collar { fill: #fffaf0 }
.tie { fill: #3a2a26 }
.grin { fill: #7b2d2d }

.strands, .pearls, .stripes, .cheeks, .freckles, .wrinkles, .smile, .brows, .shut-eyes, .whites, .pupils, .glasses {
  fill: none;
}

.bust { stroke-linecap: round; stroke-linejoin: round }
.strands { stroke: var(--strands); stroke-width: 1.2 }
.pearls { stroke: #fffaf0; stroke-width: 4; stroke-dasharray: 0 4.6 }
.stripes { stroke: #fff8; stroke-width: 4; stroke-linecap: butt }
.cheeks { stroke: #e8505028; stroke-width: 11 }
.freckles { stroke: var(--crease); stroke-width: 1.7 }
.wrinkles { stroke: var(--crease); stroke-width: 0.8; opacity: 0.6 }
.smile { stroke: #64221f; stroke-width: 1.8 }
.nose { fill: var(--shade); stroke: var(--crease); stroke-width: 1.4 }
.brows { stroke: color-mix(in oklab, var(--hair), #000 25%); stroke-width: 1.9 }
.shut-eyes { stroke: #2a1c18; stroke-width: 1.8 }
.whites { stroke: #fff; stroke-width: 6.4 }
.pupils { stroke: #2a1c18; stroke-width: 4.2 }
.glasses { stroke: #2a1c18; stroke-width: 1.6 }
.glasses circle { fill: #ffffff30 }
.cameo { fill: #dfe9dc }

.portrait {
  display: block;
  flex: none;
  width: var(--avatar-size);
  height: var(--avatar-size);
  border-radius: 50%;
  box-shadow: 0 0 0 2px var(--avatar-ring, #b7a37e);
}
