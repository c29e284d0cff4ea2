@import "stet/look";

@palette { color: #2f6b4f; gray: warm }

:root {
  --font-heading: "Iowan Old Style", "Palatino Linotype", Palatino, Georgia, "Liberation Serif", serif;
  --font-size: 15px;
  --radius: 12px;
  --ink: #33231a;
  --faded-ink: #6f5843;
  --paper: #fffaf0;
  --pencil: #e6d6b8;
  --alarm: #c42f2a;
  --bark: #6b4a34;
  --masthead-height: 4.25rem;
  --field-height: clamp(110px, 19dvh, 190px);
}

/* Stet's notice is an alert, and has light words on its own dark ground. */
button:not(.primary, .ghost, .plain, [role="alert"] *) { background: var(--paper); box-shadow: 0 0 0 1px #d9c39b; }
button:not(.primary, .plain, :disabled, [role="alert"] *):hover { background: #f1dfba; }

.coat-0 { --coat: #dd922f; }
.coat-1 { --coat: #2f8a86; }
.coat-2 { --coat: #8a62ab; }

.page {
  display: grid;
  grid-template: auto 1fr var(--field-height) / minmax(0, 1fr);
  min-height: 100dvh;
  color: var(--ink);
  background: linear-gradient(#f8efdc 30%, #f9ddb3);
}

.masthead, main {
  width: min(100%, max(68rem, 128dvh));
  margin-inline: auto;
  padding-inline: 1.5rem;
}

main {
  /* In a short window the field goes below the fold, so that the board doesn't have to. */
  --room-above-field: calc(100dvh - var(--field-height) - 5rem);
  --room-in-window: calc(100dvh - var(--masthead-height) - 0.5rem);
  --room-across: min(54vw, 100vw - 20rem);
  --table-side: clamp(240px, max(var(--room-above-field), min(20rem, var(--room-in-window))), var(--room-across));
  display: grid;
  grid-template: "table title" auto "table telling" 1fr / var(--table-side) minmax(0, 1fr);
  align-self: center;
  gap: 0.75rem clamp(1.5rem, 4vw, 3rem);
}

.race-title { grid-area: title; }
.race-title p { margin: 0 0 0.15rem; color: var(--faded-ink); font-weight: 600; }
.race-title h2 { font: 700 clamp(1.6rem, 3vw, 2.4rem)/1.1 var(--font-heading); }

.table {
  grid-area: table;
  align-self: start;
  overflow: hidden;
  border-radius: 24px;
  background: var(--paper);
  box-shadow: 0 0 0 1px var(--pencil), 0 14px 34px -16px #6b4a3480;
}

.table > svg { display: block; width: 100%; aspect-ratio: 1; }
.backdrop { fill: none; stroke: #f0e5cf; stroke-width: 1.5; }

@keyframes appear { from { opacity: 0; } }

@media (max-width: 720px), (max-height: 450px) {
  :root { --masthead-height: 3.25rem; }
}

/* One column, unless it's a phone on its side. */
@media (width < 568px), (max-width: 720px) and (min-height: 550px), (max-aspect-ratio: 4 / 5) {
  /* The field moves to the top, where the race can be seen without scrolling. */
  .page { --field-height: max(96px, 12dvh); grid-template-rows: auto var(--field-height) 1fr; }

  .masthead, main { padding-inline: 0.75rem; }
  .race-title { display: flex; flex-direction: row-reverse; align-items: baseline; justify-content: space-between; }
  .race-title h2 { font-size: 1.35rem; }

  main {
    grid-template: "title" "table" "telling" / minmax(0, max(24rem, 56dvh));
    order: 1;
    padding-block: 0.75rem;
    align-self: start;
    justify-content: center;
  }

  /* This leaves room for the titles above the board, and the tools or a verdict's headline below it. */
  .table {
    justify-self: center;
    width: clamp(240px, 100dvh - var(--masthead-height) - var(--field-height) - 10rem, 100%);
  }
}
