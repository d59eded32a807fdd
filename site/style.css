@import "stet/look";

@palette { color: #0f7480; gray: warm }

:root {
  --font-size: 14px;
  --font-heading: "Iowan Old Style", "Palatino Linotype", Georgia, "Liberation Serif", serif;
  --font-log: ui-monospace, Menlo, Consolas, "DejaVu Sans Mono", "Liberation Mono", monospace;

  --paper: light-dark(#fbf7ef, #171a1d);
  --hairline: light-dark(#2b21101a, #ffffff17);
  --activity: light-dark(#2a8f99, #3fa9b3);

  /* Red is kept for the questions that nobody took up. */
  --unanswered: light-dark(#e23b22, #ff6b52);
  --unanswered-text: light-dark(#bd2a14, #ff8d79);
}

body { margin: 0; }

.app { display: flex; flex-direction: column; height: 100dvh; }

.masthead {
  display: flex;
  align-items: center;
  gap: 0.75rem;
  padding: 0.6rem 1rem;
  border-bottom: 1px solid var(--border);
}

.masthead h1 { margin: 0; font-size: 1.4rem; white-space: nowrap; }
.masthead p { margin: 0; color: var(--muted-foreground); }

.stage { display: flex; flex: 1; flex-direction: column; min-height: 0; height: 100%; background: var(--paper); }

.toolbar {
  display: flex;
  align-items: center;
  gap: 1rem;
  padding: 0.5rem 1rem;
  border-bottom: 1px solid var(--hairline);
}

@keyframes appear { from { opacity: 0; } }
