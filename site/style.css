@import "stet/look";

@palette { color: #0f7480; gray: warm }

:root {
  --font-size: 14px;
  --font-heading: "Iowan Old Style", "Palatino Linotype", Georgia, "Liberation Serif", serif;
  --font-log: ui-monospace, Menlo, Consolas, "DejaVu Sans Mono", "Liberation Mono", monospace;

  --paper: light-dark(#fbf7ef, #171a1d);
  --hairline: light-dark(#2b21101a, #ffffff17);
  --activity: light-dark(#2a8f99, #3fa9b3);

  /* Red is kept for the questions that nobody took up. */
  --unanswered: light-dark(#e23b22, #ff6b52);
  --unanswered-text: light-dark(#bd2a14, #ff8d79);
}

/* Each conversation has one of these colors. */
.strand-0 { --strand: light-dark(#0d8792, #3cc0cb); }
.strand-1 { --strand: light-dark(#c98200, #f0b23e); }
.strand-2 { --strand: light-dark(#b03f8c, #e986c6); }
.strand-3 { --strand: light-dark(#3d63cf, #86a4f8); }
.strand-4 { --strand: light-dark(#5c8f1f, #9ccb58); }
.strand-5 { --strand: light-dark(#8a5a36, #c99e78); }
.strand-6 { --strand: light-dark(#7a52c7, #b79af2); }
.strand-7 { --strand: light-dark(#4d6675, #a3b8c4); }
[class*="strand-"] { --strand-text: color-mix(in oklab, var(--strand) 72%, var(--foreground)); }

body { margin: 0; }

.app { display: flex; flex-direction: column; height: 100dvh; }

.busy { display: flex; flex: 1; align-items: center; justify-content: center; gap: 0.6rem; margin: 0; }

.stage { display: flex; flex: 1; flex-direction: column; min-height: 0; height: 100%; background: var(--paper); }

.toolbar {
  display: flex;
  align-items: center;
  gap: 1rem;
  padding: 0.5rem 1rem;
  border-bottom: 1px solid var(--hairline);
}

@keyframes appear { from { opacity: 0; } }
