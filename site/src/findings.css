.findings, .running-dog { pointer-events: none }

text { font-weight: 700; text-anchor: middle; dominant-baseline: central }
polyline { fill: none; stroke-linecap: round; stroke-linejoin: round }

.trail-edge { stroke: #fff8ea; stroke-width: 9 }
.trail { stroke: var(--alarm); stroke-width: 5; stroke-dasharray: 4 8 }
.fault { fill: rgb(255 214 200 / 0.6); stroke: var(--alarm); stroke-width: 2; stroke-linejoin: round }
.arrow, circle.number { fill: var(--alarm); stroke: #fff8ea; stroke-width: 2; stroke-linejoin: round }
text.number { fill: #fff; font-size: 12px }

.shade { fill: #1c2a1a; opacity: 0.42 }
.counted circle { fill: #fffcef; opacity: 0.85 }
.counted.worth-3 circle { fill: #ffdf70; opacity: 1 }
.counted text { fill: #27401d; font-size: 13px }
.counted.beside-ewe { translate: -14px -15px; scale: 0.7 }

@media (prefers-reduced-motion: no-preference) {
  .trail { animation: march 0.6s linear infinite }
  .counted { animation: pop 0.3s ease-out }
  .shade { animation: dusk 0.4s }
}

@keyframes march { to { stroke-dashoffset: -12 } }
@keyframes pop { from { scale: 0.1 } }
@keyframes dusk { from { opacity: 0 } }
