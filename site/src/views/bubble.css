.speech { position: absolute; inset-inline: 0; pointer-events: none; animation: speak 0.18s ease-out }
.bubble, .tail { position: absolute; translate: -50%; background: #fff }

/* The words shrink until they take at most three lines, and those fit the room that there is. */
.bubble {
  bottom: 0;
  margin: 0;
  padding: min(9px, var(--room) * 0.07) 14px;
  border-radius: 12px;
  box-shadow: 0 3px 12px #3a2a2240;
  font-family: var(--font-heading);
  font-size: min(1.05rem, var(--room) / 4, 1100px / var(--letters));
  font-weight: 600;
  line-height: min(1.25em, var(--room) * 0.28);
  text-align: center;
  text-wrap: balance;
}

.tail { bottom: -6px; width: 13px; height: 13px; rotate: 45deg; clip-path: polygon(100% 0, 100% 100%, 0 100%) }
.below .bubble { top: 0; bottom: auto }
.below .tail { bottom: -7px; rotate: 225deg }

@keyframes speak {
  from { opacity: 0 }
}
