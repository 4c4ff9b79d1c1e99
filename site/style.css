@import "stet/look";

@palette { color: #3d6b35; gray: warm }

:root {
  --font-heading: "Iowan Old Style", "Palatino Linotype", Palatino, Georgia, serif;
  --paper: light-dark(#f4efdf, #1b2019);
  --sheet: light-dark(#fffcf2, #262d23);
  --rule: light-dark(#ddd4b8, #3c4637);
  --moor: #34482f;
  --held: #f2b632;
  --alarm: #d43d2a;
  --alarm-text: light-dark(#b02d1c, #ff9d8d);
}

html, body { background: var(--paper) }

.page { max-width: 96rem; margin-inline: auto; padding: 0 1.25rem 1rem }

.masthead { display: flex; align-items: center; gap: 0.5rem; min-height: 4rem }
.masthead h1 { margin: 0 auto 0 0; font-size: 1.6rem }

.notice { display: flex; align-items: center; gap: 0.75rem; margin-bottom: 0.5rem; padding-block: 0.35rem }
.notice p { flex: 1; margin: 0 }

/* A title may be one word that's wider than the window. */
.notice p, dialog :is(h2, p) { overflow-wrap: anywhere }

.game { display: grid; grid-template-columns: minmax(0, 1fr) 22rem; gap: 1.5rem; align-items: start }

.panel { display: grid; grid-template-columns: minmax(0, 1fr); gap: 0.65rem }
.panel h2 { margin: 0; font: 700 1.5rem var(--font-heading); overflow-wrap: anywhere }
.panel p { margin: 0 }

.heading { display: flex; align-items: start; justify-content: space-between; gap: 0.5rem }
.heading > button { flex: none }

/* In a short window the panel is wider, so that the cart takes two rows and the report stays in view. */
@media (height < 52rem) {
  :root { --cart-columns: 6 }
  .game { grid-template-columns: minmax(18rem, 1fr) minmax(0, clamp(20rem, 32vw, 27rem)) }
}

@media (width < 44rem) {
  .page { padding-inline: 0.5rem }
  .game { gap: 0.75rem }
}

/* In one column, the hill's name goes above the board and the key to the map goes last. */
@media (width < 40rem), (width < 56rem) and (orientation: portrait) {
  :root { --cart-columns: 6 }
  .page { padding-inline: 0.5rem }
  .masthead { min-height: 3rem; gap: 0 }
  .masthead h1 { font-size: 1.2rem }
  .game { grid-template-columns: minmax(0, 1fr); gap: 0.5rem }
  .hillside, .panel { display: contents }
  .heading { order: -1 }
  .panel h2 { font-size: 1.15rem }
  .panel hgroup p { font-size: 0.85rem }
  .legend { order: 1 }

  /* A tall hill leaves room for the cart below it. The rest of its size is in src/board.css. */
  .board { max-width: calc(max(52dvh, 80vw, var(--playable-side)) * var(--shape)) }
}
