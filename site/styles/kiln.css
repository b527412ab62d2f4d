/* The two ends that a tablet can come to: the fire, or the thumb. */
.board > .smear { display: none; position: absolute; inset: 0; pointer-events: none }
.thumb .skin { fill: #b97c52; stroke: #6e4224; stroke-width: 4 }
.thumb .nail { fill: #e3b898; stroke: #8c5836; stroke-width: 3 }
.thumb .crease { fill: none; stroke: #8c5836; stroke-width: 3.5 }
.print { fill: none; stroke: var(--ink); stroke-width: 2.2; stroke-dasharray: 70 5 34 4; opacity: 0 }

@media (prefers-reduced-motion: no-preference) {
  .board > .smear { display: block; mask-image: linear-gradient(#000 80%, transparent 98%) }
  .smeared { animation: wipe 1.3s linear both }
  .thumb { animation: rub 1.3s linear both; filter: drop-shadow(14px 18px 10px #2c170666) }
  .print { animation: print 1.2s }

  .board.baked::before { animation: fire 1.8s ease-in-out }
  .zoomable:has(.baked) { animation: glow 1.8s ease-in-out }
  .board .judgment { animation: appear 0.9s both }
  .board .seal { animation: stamp 0.35s 1.2s ease-in both }
}

@keyframes wipe {
  0%, 12% { clip-path: inset(0 0 0 0) view-box }
  88%, 100% { clip-path: inset(0 0 0 100%) view-box }
}

@keyframes rub {
  0% { translate: -160px 560px; opacity: 0 }
  20% { translate: 90px 230px; opacity: 1 }
  33% { translate: 285px 480px }
  46% { translate: 480px 230px }
  59% { translate: 675px 480px }
  72% { translate: 870px 230px; opacity: 1 }
  100% { translate: 1000px 700px; opacity: 0 }
}

@keyframes print { from { opacity: 0.28 } }

@keyframes fire {
  0% { filter: sepia(0) saturate(1) hue-rotate(0deg) brightness(1) }
  40% { filter: sepia(0.5) saturate(6) hue-rotate(-22deg) brightness(1.1) }
}

@keyframes glow { 40% { filter: drop-shadow(0 0 36px #ff5a00) } }

@keyframes stamp { from { scale: 2.6; opacity: 0 } }
