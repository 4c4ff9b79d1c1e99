path { stroke-linejoin: round; stroke-linecap: round }

.shadow { fill: #22361a; opacity: 0.28 }

.fleece { fill: #fffdf5; stroke: #8d8672; stroke-width: 1 }
.face { fill: #322c2b }
.legs { stroke: #322c2b; stroke-width: 2.4 }
.eyes { stroke: #fff; stroke-width: 1.8 }
.raddle { fill: none; stroke: #d9674f; stroke-width: 3 }

@media (prefers-reduced-motion: no-preference) {
  /* Each ewe passes a delay of her own down to her head, so that they don't all graze in step. */
  .head { transform-origin: 5px 0; animation: graze 6s ease-in-out infinite }
  .ewe, .head { animation-delay: inherit }
}

@keyframes graze {
  0%, 50%, 100% { transform: none }
  60%, 76%, 92% { transform: translate(0, 6px) rotate(22deg) }
  68%, 84% { transform: translate(0, 5px) rotate(14deg) }
}
