path { stroke-linejoin: round; stroke-linecap: round }

.shadow { fill: #22361a; opacity: 0.28 }

.fleece { fill: #fffdf5; stroke: #8d8672; stroke-width: 1 }
.face { fill: #322c2b }
.legs { stroke: #322c2b; stroke-width: 2.4 }
.eyes { stroke: #fff; stroke-width: 1.8 }
.raddle { fill: none; stroke: #d9674f; stroke-width: 3 }

.coat { fill: #1f1d21 }
.blaze { fill: #fff; stroke: #1f1d21; stroke-width: 0.5 }
.shank { stroke: #1f1d21; stroke-width: 3.6 }
.sock { stroke: #e9e4da; stroke-width: 2.8 }
.tongue { fill: #e8737b }
.nose { stroke: #1f1d21; stroke-width: 2.6 }

@media (prefers-reduced-motion: no-preference) {
  /* Each ewe passes a delay of her own down to her head, so that they don't all graze in step. */
  .head { transform-origin: 5px 0; animation: graze 6s ease-in-out infinite }
  .ewe, .head { animation-delay: inherit }

  .tail { transform-origin: -11px -1px; animation: swing 0.35s ease-in-out infinite alternate }
  .hind { transform-origin: -8px 3px }
  .fore { transform-origin: 7px 3px }
  .running .leg { --swing: 40deg; animation: swing 0.13s ease-in-out infinite alternate }
  .running .fore { animation-direction: alternate-reverse }
  .running .far { animation-delay: -0.05s }
}

@keyframes graze {
  0%, 50%, 100% { transform: none }
  60%, 76%, 92% { transform: translate(0, 6px) rotate(22deg) }
  68%, 84% { transform: translate(0, 5px) rotate(14deg) }
}

@keyframes swing {
  from { rotate: calc(-1 * var(--swing, 10deg)) }
  to { rotate: var(--swing, 10deg) }
}
