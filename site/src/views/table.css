.place { stroke-linecap: round }
.chair { fill: none; stroke: #3d6350; stroke-width: 5 }
.canvas { fill: #5f7f86 }
.gilt { fill: none; stroke: #d5a53f; stroke-width: 9 }
.beading { fill: none; stroke: #8f6718; stroke-width: 2.4; stroke-dasharray: 0 5 }
.hands { stroke: var(--skin); stroke-width: 11 }

.leg { fill: #6d4528 }
.tabletop { fill: var(--cloth) }
.drape { fill: var(--drape) }
.trim { stroke: var(--wine); stroke-width: 3; stroke-linecap: butt }
.seat-number { fill: #85705a; font-size: 7.5px; text-anchor: middle }

.plate { fill: #fff; stroke: #7ea3c4; stroke-width: 1.6 }
.cutlery { stroke: #a9adb3; stroke-width: 2.2 }
.roast { fill: #a65a32 }
.peas { stroke: #6da544; stroke-width: 4 }
.carrots { stroke: #ec8a2f; stroke-width: 3.6 }
.potatoes { stroke: #e6bd62; stroke-width: 7 }
.candle { stroke: #fff1cf; stroke-width: 5; stroke-linecap: butt }
.candlestick { fill: #c99a35 }
.flame { fill: #ffb938 }
.tumbler { fill: #e9a7a066; stroke: #c5b7ab; stroke-width: 1 }

.place-card { text-anchor: middle; font-family: var(--font-heading) }
.place-card rect { fill: #fff; stroke: #d9c7a8; stroke-width: 0.8 }
.first-name { fill: var(--ink); font-size: 12px; font-weight: 700 }
.surname { fill: #6f5b48; font-size: 8.5px }
.yours rect { fill: var(--teal); stroke: none }
.yours text { fill: #fff }

.guest { cursor: pointer; outline: none }
.target { fill: transparent }
.halo { fill: #ffe9a3; opacity: 0; transition: opacity 0.15s }
.guest:hover .halo, .guest:focus-visible .halo { opacity: 0.35 }
.guest.chosen .halo { opacity: 0.85 }
.chosen .place-card rect { fill: var(--wine); stroke: none }
.chosen .place-card text { fill: #fff }
.marked:not(.chosen) .place-card rect { fill: #ffd966; stroke: var(--gold) }
