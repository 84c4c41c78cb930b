.walker { pointer-events: none; stroke-linecap: round }
.sleeve { fill: none; stroke: var(--outfit); stroke-width: 15 }
.hand { stroke: var(--skin); stroke-width: 10 }
.tray { fill: #c4cbd1; stroke: #5a3f2e }

.confetti { opacity: 0; pointer-events: none; animation: toss 1.7s ease-out }
.color-0 { fill: #cf5548 }
.color-1 { fill: #fffaf0 }
.color-2 { fill: #f0bc4a }
.color-3 { fill: #3f9fd0 }

@keyframes toss {
  0% { opacity: 1; transform: translate(0, 0) rotate(0deg) }
  40% { opacity: 1; transform: translate(calc(var(--across) * 0.8), var(--up)) rotate(300deg) }
  100% { opacity: 0; transform: translate(var(--across), calc(var(--up) + 110px)) rotate(700deg) }
}

@media (prefers-reduced-motion: reduce) {
  .confetti { animation: none }
}
