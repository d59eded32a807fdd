blockquote { margin: 0; padding: 0.2rem 0.75rem; border-left: 4px solid var(--strand); color: inherit; overflow-wrap: anywhere; }
blockquote p { margin: 0; }
b { color: var(--strand-text); font-weight: 600; }
small { color: var(--muted-foreground); white-space: nowrap; }
blockquote small, .picker > small { white-space: normal; }

.picker :global(input) { width: 100%; }
.picker :global([role="listbox"]) {
  grid-auto-rows: max-content;
  box-sizing: border-box;
  height: min(24rem, 40dvh);
  max-height: none;
  margin: 0.5rem 0 0.25rem;
  overflow-y: auto;
}

.picker :global([role="option"]) { padding: 0; border-radius: 0; }

.candidate {
  display: flex;
  align-items: baseline;
  justify-content: start;
  gap: 0.6rem;
  flex: 1;
  min-width: 0;
  padding: 0.45rem 0.5rem;
  border-left: 3px solid var(--strand);
  font-size: 13px;
  white-space: normal;
  cursor: pointer;
}

.candidate b { flex: none; width: 4.8rem; overflow: hidden; text-overflow: ellipsis; white-space: nowrap; }
.body { flex: 1; min-width: 0; overflow-wrap: anywhere; }

@media (width < 40rem) {
  .candidate { flex-wrap: wrap; row-gap: 0; }
  .body { flex-basis: 100%; order: 1; }
}
