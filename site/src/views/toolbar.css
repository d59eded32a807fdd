.toolbar {
  display: flex;
  align-items: center;
  gap: 0.75rem;
  padding: 0.45rem 1rem;
  border-bottom: 1px solid var(--hairline);
}

.toolbar > button, .zoom { flex: none; }
.zoom { display: flex; align-items: center; gap: 0.75rem; }
.zoom input { width: 7rem; }

p { margin: 0; overflow: hidden; font-size: 12px; text-overflow: ellipsis; white-space: nowrap; }
.hint { flex: 1; color: var(--muted-foreground); }
.in-sight { margin-left: auto; font-weight: 600; }

@container stage (width < 720px) {
  .toolbar { gap: 0.5rem; padding-inline: 0.6rem; }
  .hint, .zoom input, .toolbar:has(> button) .in-sight { display: none; }
}
