.dish-icon { flex: none; width: var(--dish-size, 56px); height: var(--dish-size, 56px) }
.dish, .envelope { stroke: #5a3f2e; stroke-width: 1.3; stroke-linecap: round; stroke-linejoin: round }
.line, .light, .steam, .glaze, .stems, .jam { fill: none }
.light { stroke: #fff8e6; stroke-width: 2.8 }
.steam { stroke: #b9a98f; stroke-width: 2 }
.glaze { stroke: #4f88bd; stroke-width: 2.2 }
.stems { stroke: #4d8a3d; stroke-width: 2 }
.jam { stroke: #9c2f3b; stroke-width: 2.4 }
