.figures small { color: var(--muted-foreground); font: 12px var(--font-sans); }
.outcomes .bar-row { grid-template-columns: 7.8rem 1fr 3rem; }
.outcomes .unanswered { --strand: var(--unanswered); }

ul { margin: 0; padding: 0; list-style: none; }
li { margin: 0; border-top: 1px solid var(--hairline); }

.found {
  display: grid;
  grid-template-columns: minmax(0, 1fr);
  gap: 0.2rem;
  width: 100%;
  padding: 0.5rem 0.35rem;
  text-align: left;
  white-space: normal;
}

.found:hover { background: var(--muted); }

.body {
  display: -webkit-box;
  overflow: hidden;
  font-size: 13px;
  line-height: 1.35;
  overflow-wrap: anywhere;
  -webkit-box-orient: vertical;
  -webkit-line-clamp: 3;
}

.found small { display: flex; justify-content: space-between; gap: 0.5rem; color: var(--muted-foreground); font-size: 11.5px; }
.found .open { color: var(--unanswered-text); }

.panel > :global([role="tablist"]) { margin-top: -0.6rem; }
.panel > :global([role="tabpanel"]) { display: flex; flex-direction: column; gap: 1rem; padding: 0; }
.panel > :global([role="tabpanel"] > *) { flex: none; margin: 0; }
