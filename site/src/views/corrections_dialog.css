.corrections-dialog { width: min(40rem, 100vw - 1rem); max-width: none; }

ul { max-height: 45dvh; overflow-y: auto; }
li { flex-wrap: nowrap; }

.corrected { display: grid; flex: 1; grid-template-columns: minmax(0, 1fr); gap: 0; min-width: 0; text-align: left; }
.corrected > * { overflow: hidden; text-overflow: ellipsis; white-space: nowrap; }
.corrected:hover span { text-decoration: underline; }
small { color: var(--muted-foreground); }

footer { display: flex; flex-wrap: wrap; justify-content: start; gap: 0.5rem; }
