@import "stet/look";

@palette { color: #9c2f3b; gray: warm }

:root {
  --font-heading: "Iowan Old Style", "Palatino Linotype", Palatino, Georgia, "Liberation Serif", serif;
  --ink: #3a2a22;
  --faded-ink: #74604c;
  --paper: #fbf3e2;
  --parchment: #f7ecd2;
  --rule: #e2d2b2;
  --wine: #9c2f3b;
  --teal: #14706f;
  --gold: #d99a1b;
  --cloth: #fdf7ea;
  --drape: #f0e4cc;
}

/* Every drawing of a guest takes its colors from these. */
.hair-black { --hair: #25202a; --strands: #5c5468 }
.hair-brown { --hair: #74482a; --strands: #a3734a }
.hair-red { --hair: #d4561f; --strands: #f59053 }
.hair-blond { --hair: #e8bd52; --strands: #b98a26 }
.hair-white { --hair: #efedea; --strands: #b5b1ae }

.outfit-red { --outfit: #c4343c }
.outfit-orange { --outfit: #ee8434 }
.outfit-yellow { --outfit: #f4d04a }
.outfit-green { --outfit: #35b079 }
.outfit-blue { --outfit: #3f78c8 }
.outfit-purple { --outfit: #8b57b3 }

.complexion {
  --skin: color-mix(in oklab, #70422a var(--tone), #fddcc3);
  --shade: color-mix(in oklab, var(--skin), #5c1f0c 12%);
  --crease: color-mix(in oklab, var(--skin), #3d1206 42%);
}

/* The colors of the tree's branches, under each lens. */
.kinship-0 { --branch: #14706f }
.kinship-1 { --branch: #3f9fd0 }
.kinship-2 { --branch: #7f62bd }
.kinship-3 { --branch: #d9738f }
.kinship-4 { --branch: #e0a030 }
.kinship-5 { --branch: #8ba362 }

.hair-0 { --branch: #25202a }
.hair-1 { --branch: #9a6b45 }
.hair-2 { --branch: #e04f17 }
.hair-3 { --branch: #e6b422 }

.noses-0 { --branch: #d9738f }
.noses-1 { --branch: #3f9fd0 }
.noses-2 { --branch: #5d4296 }
.noses-3 { --branch: #5e9a4b }
.noses-4 { --branch: #e0a030 }
