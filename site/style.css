@import "stet/look";

@palette { color: #0f7480; gray: warm }

:root {
  --font-size: 14px;
  --font-heading: "Iowan Old Style", "Palatino Linotype", Georgia, "Liberation Serif", serif;
  --font-log: ui-monospace, Menlo, Consolas, "DejaVu Sans Mono", "Liberation Mono", monospace;

  --paper: light-dark(#fbf7ef, #171a1d);
  --hairline: light-dark(#2b21101a, #ffffff17);
  --activity: light-dark(#2a8f99, #3fa9b3);

  /* Red is kept for the questions that nobody took up. */
  --unanswered: light-dark(#e23b22, #ff6b52);
  --unanswered-text: light-dark(#bd2a14, #ff8d79);
}

/* Each conversation has one of these colors. */
.strand-0 { --strand: light-dark(#0d8792, #3cc0cb); }
.strand-1 { --strand: light-dark(#c98200, #f0b23e); }
.strand-2 { --strand: light-dark(#b03f8c, #e986c6); }
.strand-3 { --strand: light-dark(#3d63cf, #86a4f8); }
.strand-4 { --strand: light-dark(#5c8f1f, #9ccb58); }
.strand-5 { --strand: light-dark(#8a5a36, #c99e78); }
.strand-6 { --strand: light-dark(#7a52c7, #b79af2); }
.strand-7 { --strand: light-dark(#4d6675, #a3b8c4); }
[class*="strand-"] { --strand-text: color-mix(in oklab, var(--strand) 72%, var(--foreground)); }

body { margin: 0; }

.app { display: flex; flex-direction: column; height: 100dvh; }

.busy { display: flex; flex: 1; align-items: center; justify-content: center; gap: 0.6rem; margin: 0; }

main { flex: 1; min-height: 0; }

.panel {
  display: flex;
  flex-direction: column;
  gap: 1rem;
  height: 100%;
  padding: 1rem;
  overflow-y: auto;
  box-sizing: border-box;
}

.panel > * { flex: none; margin: 0; }
.panel h2 { font-size: 1.2rem; line-height: 1.25; }
.panel h3 { margin: 0 0 0.4rem; font: 600 0.93rem var(--font-sans); letter-spacing: 0; }

.figures { display: grid; grid-template-columns: 1fr 1fr; gap: 0.6rem 1rem; }
.figures dt { color: var(--muted-foreground); font-size: 12px; }
.figures dd { margin: 0; font: 600 1.4rem/1.2 var(--font-heading); white-space: nowrap; }
.figures .open { color: var(--unanswered-text); }

/* A row of a bar chart: a name, a bar and a number. */
.bar-row {
  display: grid;
  grid-template-columns: 9.5rem 1fr 4.6rem;
  align-items: center;
  gap: 0.5rem;
  width: 100%;
  height: 26px;
  min-height: 0;
  padding: 0 0.35rem;
  border-radius: 5px;
  font-size: 12.5px;
  text-align: left;
  white-space: nowrap;
}

.bar-row:hover, .bar-row[aria-pressed="true"] { background: var(--muted); }
.bar-row > :first-child { overflow: hidden; text-overflow: ellipsis; }
.bar-row > :last-child { font-variant-numeric: tabular-nums; text-align: right; }
.bar-row .bar { height: 10px; border-radius: 2px; background: var(--strand, var(--activity)); }

/* A dialog about one message. */
.message-dialog { display: flex; flex-direction: column; gap: 0.75rem; width: min(46rem, 100vw - 1rem); max-width: none; }
.message-dialog > * { flex: none; margin: 0; }
.message-dialog > footer { display: flex; flex-wrap: wrap; justify-content: start; gap: 0.5rem; }

.stage { display: flex; flex-direction: column; container: stage / inline-size; height: 100%; background: var(--paper); }

@keyframes appear { from { opacity: 0; } }
