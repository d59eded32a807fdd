.activity { fill: var(--activity); }
.unanswered { fill: var(--unanswered); }

.period {
  position: absolute;
  inset-inline: 0;
  display: grid;
  grid-template-columns: minmax(7rem, 1.1fr) 1fr 1.6fr 1fr;
  gap: 0 0.75rem;
  padding-right: 1rem;
  overflow: hidden;
  border-top: 1px solid var(--hairline);
  color: var(--muted-foreground);
  font-size: 12px;
  line-height: 24px;
  white-space: nowrap;
  pointer-events: none;
  animation: appear 0.25s;
}

.period b { color: var(--foreground); font-weight: 600; }
.open { color: var(--unanswered-text); text-align: right; }

@container strip (width < 940px) {
  .period { grid-template-columns: 1fr auto; }
  .wait { order: 1; }
  .count { order: 2; text-align: right; }
}

@container strip (width < 520px) {
  .wait, .count { grid-column: 1 / -1; text-align: left; }
}
