.masthead {
  display: flex;
  align-items: center;
  gap: 0.6rem;
  padding: 0.55rem 1rem;
  border-bottom: 1px solid var(--border);
}

.mark { flex: none; width: 30px; height: 30px; }
.mark path { fill: none; stroke: var(--strand); stroke-width: 3.5; stroke-linecap: round; }

h1 { margin: 0; font-size: 1.45rem; white-space: nowrap; }

.source {
  flex: 1;
  margin: 0;
  overflow: hidden;
  color: var(--muted-foreground);
  text-align: right;
  text-overflow: ellipsis;
  white-space: nowrap;
}

.source b { color: var(--foreground); font-weight: 500; }
button { flex: none; }

@media (width < 40rem) {
  .masthead { gap: 0.4rem; padding: 0.4rem 0.6rem; }
  .source { display: -webkit-box; font-size: 12px; line-height: 1.15; white-space: normal; overflow-wrap: anywhere; -webkit-box-orient: vertical; -webkit-line-clamp: 2; }
  h1 { width: 5.6em; font-size: 1rem; line-height: 1.05; white-space: normal; }
}
