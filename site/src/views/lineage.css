.lineage {
  --avatar-size: 40px;
  display: flex;
  flex: none;
  align-items: center;
}

.ancestors, .lines { display: grid; gap: 6px }
.ancestors { flex: none; width: 60px; padding: 6px 0 2px; border-radius: 14px; background: #efe0bd }
.lines { position: relative; flex: 1; min-width: 0; padding: 6px 0 2px 8px }
ol { display: grid; grid-template-columns: repeat(var(--columns), minmax(0, 58px)); margin: 0; padding: 0; list-style: none }
li { position: relative }

/* Each face is joined to the one on its left, and a bracket joins the two lines. */
.lineage, .chain { --link: 2px solid #b7a37e }
.join { position: absolute; top: calc(var(--avatar-size) / 2); left: -50%; width: 100%; border-top: var(--link) }
li:first-child .join { left: -8px; width: 50% }
.by-marriage .join { border-top: 5px double var(--wine); margin-top: -2px }

.chain { flex: none; justify-content: center; margin-block: 4px; --avatar-size: min(36px, 8.5vw) }
.chain li:first-child .join { display: none }

.lines:has(ol + ol)::before {
  content: "";
  position: absolute;
  top: calc(var(--avatar-size) / 2 + 6px);
  bottom: calc(var(--avatar-size) / 2 + 16px);
  left: 0;
  border-left: var(--link);
}

button {
  position: relative;
  z-index: 1;
  display: grid;
  justify-content: center;
  justify-items: center;
  gap: 0;
  width: 100%;
  padding: 0;
  font: 600 0.75rem/16px var(--font-heading);
  white-space: nowrap;
}

.player { --avatar-ring: var(--teal) }
.chosen { --avatar-ring: var(--wine) }

/* It's short of room on a phone, and in the narrowest windows that have it beside the reply. */
@media (max-width: 759px), (min-width: 1100px) and (max-width: 1159px) {
  .lineage { --avatar-size: 30px }
  .ancestors { width: 44px }
  button { font-size: 0.66rem }
}
