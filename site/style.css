@import "stet/look";

/* Buttons are in ink, so that blue and red always mean stones. */
@palette { color: #3d6580; gray: warm; buttons: ink }

:root {
  --font-heading: "Iowan Old Style", "Palatino Linotype", Palatino, Georgia, "Liberation Serif", serif;
  --font-size: 15px;

  /* The map is in daylight whatever the theme, so these don't change. */
  --blue: #1859d6;
  --red: #cf3a22;
  --gold: #ffc83d;
  --ink: #1f2d36;

  /* What the zoom buttons take up, beside the map or under it. */
  --zoom-room: 2.5rem;
}

:root, .chart { background: light-dark(#f5f1e8, #0e0d0b) }

.blue { --stone: var(--blue); --stone-text: light-dark(#1554cc, #85b2ff) }
.red { --stone: var(--red); --stone-text: light-dark(#b92f19, #ff9580) }

/* The map is as large as the window's height allows, with the panel beside it. */
.page {
  --panel-width: 22.5rem;
  --map-width: max(34rem, (100dvh - 6rem) * 1000 / 820);
  max-width: calc(var(--map-width) + var(--zoom-room) + var(--panel-width) + 3rem);
  margin-inline: auto;
  padding: 0 1rem 1rem;
}

h2 { font-size: 1.25rem }

/* The two rows above the map are for messages, so that they don't push the panel down. */
main { display: grid; grid-template: auto auto 1fr / minmax(0, 1fr) var(--panel-width); align-items: start; column-gap: 1rem }
.chart { grid-row: 3; position: sticky; top: 1rem; display: grid; grid-template-columns: minmax(0, 1fr) var(--zoom-room) }
.panel { grid-area: 1 / 2 / -1; display: grid; grid-template-columns: minmax(0, 1fr); gap: 0.75rem }
.panel small { color: var(--muted-foreground); font-size: 0.8rem }
.panel .card { display: grid; grid-template-columns: minmax(0, 1fr); gap: 0.6rem; padding: 0.85rem 1rem }

/* A blue button and a red one, as for Flag and for Cross off, whose longer words need more room. */
.color-buttons { display: grid; grid-template-columns: 1fr 1fr; gap: 0.5rem }
.color-buttons button { color: var(--stone-text) }
.color-buttons [aria-pressed="true"] { background: var(--stone); color: white }
.cross-buttons button { padding-inline: 0.4rem }

/* A place may be anywhere in the frame, so the zoom buttons stay outside it. */
.chart > .zoomable-frame { border-radius: 12px; box-shadow: 0 1px 6px #0004 }
.chart > .zoomable-buttons { position: static; flex-direction: column; place-self: end }

@media (width < 56rem) {
  .page { padding-inline: 0.6rem }
  main { display: block }
  .chart { position: relative; top: 0; grid-template: auto var(--zoom-room) / minmax(0, 1fr) }
  .chart > .zoomable-buttons { flex-direction: row; align-self: center }
  .playing .place { order: -1 }
}

/* A phone that's upright has room to keep the map in view while the panel scrolls under it. */
@media (width < 36rem) and (height > 42rem) {
  :root { scroll-padding-top: calc(84vw + var(--zoom-room)) }
  .chart { position: sticky; z-index: 5; margin-inline: -0.6rem }
  .chart > .zoomable-frame { border-radius: 0 }
  .chart > .zoomable-buttons { margin-inline: 0.6rem }
}
