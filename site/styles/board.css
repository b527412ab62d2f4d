/* What only the big tablet has: the string, and marks that answer to a hand. */
.board { --wool: #b3261a }
.board > svg { touch-action: none }
.board > svg * { pointer-events: none }
.board.is-near > svg { cursor: pointer }

/* Zoomable sees no gestures. A double tap glides as its buttons do, but a pinch or a pan mustn't lag. */
@media (prefers-reduced-motion: no-preference) {
  .work .zoomable-picture:has(.is-gliding) { transition: scale 0.2s ease-out, translate 0.2s ease-out }
}

.work .zoomable .zoomable-picture:has(.is-in-hand) { transition: none }

.mark { outline: none; opacity: 1 }
.mark .pit { transition: scale 0.12s }
.mark.near .pit, .mark.held .pit { scale: 1.35 }
.mark.near .halo { fill: #fff6e066 }
.mark.held .pit { fill: var(--wool) }
.mark.held .halo { stroke: var(--wool); stroke-width: 3 }
.mark:focus-visible .halo { fill: #fff6e0aa; stroke: #17408b; stroke-width: 4 }

/* Past Z the clay is crowded, so a mark shows its name only when it's wanted. */
.mark:nth-child(n + 27 of .mark):not(.near, .held, :focus-visible) text { opacity: 0 }

/* A line stands out when it would be handed in, or when the master is explaining it. */
.line.chosen .cut, .shows-last > svg:first-child .line:nth-last-child(1 of .line) .cut {
  stroke: #9c2a14;
  stroke-width: calc(3.6px * var(--size));
}

/* A chosen line has fence posts too, so that it doesn't take an eye for color to find it. */
.line .posts {
  stroke: #9c2a14;
  stroke-width: calc(14px * var(--size));
  stroke-dasharray: calc(3.6px * var(--size)) calc(20px * var(--size));
  stroke-linecap: butt;
}

.baked .twang { display: none }
.baked .mark.held .pit { fill: var(--ink) }
.baked .mark.held .halo { stroke: none }

.string path, .twang { fill: none; stroke-width: calc(5px * var(--size)) }
.string .cord { stroke: var(--wool) }
.string .twist { stroke: #f3a58c; stroke-width: calc(2.2px * var(--size)); stroke-dasharray: 3 8 }
.string .shadow { stroke: #2c170640; translate: calc(4px * var(--size)) calc(10px * var(--size)) }
.string.taut .shadow { translate: calc(1px * var(--size)) calc(3px * var(--size)) }
.string .promise { stroke: var(--ink); stroke-width: calc(1.6px * var(--size)); stroke-dasharray: 2 8 }

.twang { stroke: var(--wool); vector-effect: non-scaling-stroke; stroke-width: 3.5px; opacity: 0 }

@media (prefers-reduced-motion: no-preference) {
  .twang { animation: twang 0.6s ease-out }
  .board .line { animation: appear 0.35s }
  .board .dent { animation: pop 0.35s }
}

@keyframes twang {
  0% { scale: 1 1; opacity: 1 }
  12% { scale: 1 -0.8 }
  24% { scale: 1 0.55 }
  36% { scale: 1 -0.35 }
  48% { scale: 1 0.2 }
  60% { scale: 1 -0.1; opacity: 1 }
  100% { scale: 1 0.05; opacity: 0 }
}

@keyframes appear { from { opacity: 0 } }
@keyframes pop { from { scale: 0 } 60% { scale: calc(var(--size) * 1.35) } }
