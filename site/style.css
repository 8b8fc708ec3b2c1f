@import "stet/look";

@palette { color: #b3323a; gray: warm }

:root {
  --font-size: 15px;
  --font-heading: "Iowan Old Style", "Palatino Linotype", Palatino, Georgia, serif;
  --felt: #271b1d;

  /* No yarn is this color, so it always means something that the page has added. */
  --marker: #6a4de0;
  --marker-light: #a894ff;
}

/* An element with a yarn's name as its class is drawn in that yarn. */
.cream { --yarn: #efe2c8; --symbol: #4a3b2e }
.red { --yarn: #b3323a; --symbol: #fff }
.gold { --yarn: #e8a838; --symbol: #4a3b2e }
.teal { --yarn: #1f7f80; --symbol: #fff }
.dimmed { opacity: 0.45 }
.strand { fill: none; stroke: var(--yarn); stroke-width: 9; stroke-linecap: round }

body { background: light-dark(#faf5ea, #181512) }
h1 { font-size: 1.8rem }
h2 { font-family: var(--font-heading); font-size: 1.6rem }
h2:focus { outline: none }

.page {
  display: grid;
  grid-template: auto minmax(0, 1fr) / minmax(0, 1fr);
  gap: 0.9rem;
  max-width: 110rem;
  height: 100dvh;
  margin-inline: auto;
  padding: 0.9rem 1.25rem;
}

.page > header { display: flex; align-items: center; gap: 0.75rem }
.page > header hgroup { display: flex; flex: 1; align-items: baseline; gap: 0 1rem }
.page > header h1 { white-space: nowrap }
.page > header select { width: auto; min-width: 0 }
.page > header button { flex: none }
.page > main { display: grid; grid-template: minmax(0, 1fr) / minmax(0, 1fr) clamp(20rem, 36vw, 28rem); gap: 1.25rem }
.panel { display: flex; flex-direction: column; gap: 0.9rem; padding: 3px; overflow-y: auto }
.panel > * { flex: none }

.examples { display: grid; justify-items: start; gap: 0.35rem; padding-top: 0.9rem; border-top: 1px solid var(--border) }

.figures { display: flex; gap: 1.6rem; margin: 0 }
.figures div { display: flex; flex-direction: column-reverse; justify-content: start }
.figures dt { color: var(--muted-foreground); font-size: 0.85rem; font-weight: 400 }
.figures dd { margin: 0; font: 700 1.7rem/1.15 var(--font-heading) }

@media (width < 52rem), (height < 30rem) {
  .page { gap: 0.4rem; padding: 0.4rem 0.6rem 0 }
  .page > header { gap: 0.25rem }
  .page > header hgroup { min-width: min-content }
  .page > header h1 { font-size: 1.25rem }
  .page > header button { padding-inline: 0.5rem }
  .page > header p { display: none }
  .panel { padding-bottom: 1rem }
  h2 { font-size: 1.3rem }
}

/* On an upright phone, the picture stays in view while the panel scrolls below it. */
@media (width < 52rem) and (height >= 30rem), (width < 36rem) {
  .page > main { grid-template: min(44dvh, 88vw) minmax(0, 1fr) / minmax(0, 1fr); gap: 0.5rem }
  .page > .editor { grid-template-rows: max-content max-content; gap: 1.25rem }
}
