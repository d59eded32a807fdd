.open-dialog { width: min(44rem, 100vw - 2rem); max-width: none; }

textarea {
  width: 100%;
  height: min(16rem, 35dvh);
  field-sizing: fixed;
  font: 12.5px/1.5 var(--font-log);
}

.attachment {
  display: flex;
  align-items: center;
  gap: 0.6rem;
  padding: 1rem;
  border: 1px solid var(--border);
  border-radius: var(--radius);
  overflow-wrap: anywhere;
}

.verdict { min-height: 3em; margin: 0; }
