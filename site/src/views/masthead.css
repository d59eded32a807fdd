.masthead {
  display: flex;
  align-items: center;
  gap: 0.6rem;
  padding: 0.55rem 1rem;
  border-bottom: 1px solid var(--border);
}

.mark { flex: none; width: 30px; height: 30px; }
.mark path { fill: none; stroke: var(--strand); stroke-width: 3.5; stroke-linecap: round; }

.titles { display: flex; flex: 1; align-items: center; gap: 0.6rem; min-width: 0; }

h1 { margin: 0; font-size: 1.45rem; white-space: nowrap; }

.source {
  flex: 1;
  margin: 0;
  overflow: hidden;
  color: var(--muted-foreground);
  text-align: right;
  text-overflow: ellipsis;
  white-space: nowrap;
}

.source b { color: var(--foreground); font-weight: 500; }
button { flex: none; }

/* The log's name goes under the title, and the badge over its button's corner, where it takes no room. */
@media (width < 40rem) {
  .masthead { gap: 0.3rem; padding: 0.4rem 0.6rem; }
  .titles { display: block; }
  h1 { font-size: 13px; line-height: 1.2; white-space: normal; }
  .source { font-size: 12px; line-height: 1.3; text-align: left; }
  button { position: relative; }
  .badge { position: absolute; top: -5px; right: -3px; padding: 0 4px; font-size: 10px; line-height: 14px; }
}
