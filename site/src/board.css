/* The board is as large as it can be without running off the bottom of the window. */
.board {
  width: min(100%, max(20rem, (100dvh - 9.5rem) * var(--shape)));
  margin-inline: auto;
  border-radius: 14px;
  background: var(--moor);
  box-shadow: 0 10px 30px -12px rgb(30 40 20 / 0.6);
}

svg { display: block; width: 100%; user-select: none }

.rulers { fill: #c5d2ae; font-size: 11px; font-weight: 600; text-anchor: middle }
.rulers text { dominant-baseline: central }
