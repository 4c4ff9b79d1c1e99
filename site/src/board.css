/* The board is as large as it can be without running off the bottom of the window, unless its longer
   side would then be too short to build on. */
.board {
  /* The longer side must be 280px in any window. A tall hill's height follows from its width, which
     the browser rounds down, so this has 2px to spare. */
  --playable-side: 282px;

  width: min(100%, max(var(--least-side, 20rem) * min(1, var(--shape)), (100dvh - 9.5rem) * var(--shape)));
  margin-inline: auto;
  border-radius: 14px;
  background: var(--moor);
  box-shadow: 0 10px 30px -12px rgb(30 40 20 / 0.6);
}

/* A finger can't scroll the page from the hill, so in the least windows it leaves room at its sides. */
@media (width < 24rem) and (height < 24rem) {
  .board { --least-side: var(--playable-side) }
}

svg { display: block; width: 100%; user-select: none; touch-action: none }
svg:focus-visible { border-radius: 14px }
svg.carrying, svg.carrying * { cursor: grabbing }
svg.painting, svg.painting * { cursor: crosshair }

.cursor { fill: none; stroke: #fff; stroke-width: 3; stroke-linejoin: round; filter: drop-shadow(0 0 1.5px #000) }

.rulers { fill: #c5d2ae; font-size: 11px; font-weight: 600; text-anchor: middle }
.rulers text { dominant-baseline: central }

.wall, .held { cursor: grab }
.wall.lifted { opacity: 0.25 }

.halo { fill: none; stroke: var(--held); stroke-width: 16; stroke-linejoin: round }
.held.hovering, .held.stuck { opacity: 0.82 }
.held.hovering .halo { stroke: #fff }
.held.refused .halo { stroke: var(--alarm) }
.blocked circle { fill: var(--alarm) }
.blocked path { stroke: #fff; stroke-width: 2.5; stroke-linecap: round }
