/* A tablet, whether it's the big one or a small one on the shelf. Lengths are the drawing's units. */
.tablet {
  --ink: #43290f;
  --lip: #fff4dc99;
  /* Marks and grooves keep their size when the tablet is zoomed, and are bolder on a small one. */
  --size: calc(var(--bulk, 1) / var(--zoom, 1));
  position: relative;
  user-select: none;
  -webkit-user-select: none;
}

.tablet::before {
  content: "";
  position: absolute;
  inset: 0;
  background: url(./clay.svg) center / 100% 100%;
  /* The clay is slow to paint, so it gets a layer of its own and is painted once. */
  will-change: transform;
}

.tablet.baked { --ink: #3d1708; --lip: #ffd9b388 }
.tablet.baked::before { filter: sepia(0.3) saturate(2.3) hue-rotate(-21deg) brightness(0.84) }
.tablet.baked .soil { fill: #ffe2a0 }

.tablet > svg {
  position: relative;
  display: block;
  width: 100%;
  stroke-linecap: round;
  stroke-linejoin: round;
}

.patterns { position: absolute; width: 0; height: 0 }
.patterns path { fill: none; stroke-width: 1.6; stroke-linecap: round }
#barley path { stroke: #4c5016 }
#ripples path { stroke: #f0fafb }

.frame { fill: none; stroke: var(--ink); stroke-width: 1.5; opacity: 0.25 }
.numeral { fill: var(--ink); opacity: 0.7; filter: drop-shadow(1px 1.5px 0 var(--lip)) }
.soil { fill: #7f8a35; opacity: 0.26 }
.barley { fill: url(#barley); opacity: 0.24 }
.water { fill: #98c6d2 }
.ripples { fill: url(#ripples); opacity: 0.5 }

.lip {
  fill: none;
  stroke: var(--lip);
  translate: calc(1.2px * var(--size)) calc(1.8px * var(--size));
}

.cut { fill: none; stroke: var(--ink) }
.bank path { stroke-width: calc(5.5px * var(--size)) }
.line path { stroke-width: calc(2.4px * var(--size)) }
.line .cut { stroke: #6b4522 }

.landmark { scale: min(var(--size), 1.45); stroke: var(--ink); stroke-width: 2 }
.landmark .stone { fill: #e9e4d8 }
.landmark .gate { fill: #2f5d9b }
.landmark .trunk { fill: none; stroke-width: 6 }
.landmark .fronds { fill: #5b7a2e; stroke-width: 1.5 }

.dent { scale: var(--size) }
.dent .halo { fill: none }
.dent .lip { fill: var(--lip); stroke: none; translate: 1px 1.8px }
.dent .pit { fill: var(--ink) }

/* A pale rim keeps a letter apart from any groove or ripple that runs behind it. */
.dent text {
  fill: var(--ink);
  stroke: #ecdcbc;
  stroke-width: 3.5;
  paint-order: stroke;
  font-size: 23px;
  font-weight: 700;
  text-anchor: middle;
  dominant-baseline: central;
}

.judgment { fill: none; stroke-linecap: butt }
.judgment .share { fill: #4fb0c9; opacity: 0.75 }
.judgment .share.other { fill: #ffe9a8; opacity: 0.7 }
.judgment .part { stroke: #3f9fc4; stroke-width: 24 }
.judgment .part.other { stroke: #fff0b8 }
.judgment path.answer { stroke: #fff8e2; stroke-width: 12 }
.judgment path.canal { stroke: #62b6d6; stroke-width: 22 }
.judgment circle.answer { fill: #ffd257; stroke: var(--ink); stroke-width: 3 }
.judgment.wrong .answer { stroke: #c4341f }
.judgment.wrong circle.answer { fill: #f5b3a1 }
.judgment.wrong .share { opacity: 0.4 }

.seal { fill: #f3c560; scale: min(var(--bulk, 1), 1.6) }
.seal circle { fill: #1f4b94; stroke: #122c59; stroke-width: 3 }
.seal .rim { fill: none; stroke: #f3c560; stroke-width: 1.5 }

/* src/picture/lettering.stet leaves room for letters of this bulk. */
@container (max-width: 32rem) {
  .board { --bulk: 1.6 }
}
