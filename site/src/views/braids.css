path { fill: none; stroke: var(--strand); stroke-linecap: round; }
.casing { stroke: var(--paper); stroke-linecap: butt; }
.cord { stroke: color-mix(in oklab, var(--strand) 72%, var(--paper)); }
.leader { opacity: 0.45; stroke-dasharray: 1 3; }
.leader.lit { opacity: 1; stroke-dasharray: none; }
.thread { transition: opacity 0.15s; }
.has-lit .thread:not(.lit) { opacity: 0.35; }

.unanswered circle { fill: var(--unanswered); stroke: var(--paper); stroke-width: 2; }
.unanswered text { fill: var(--paper); font: bold 11px var(--font-sans); text-anchor: middle; pointer-events: none; }

.label {
  position: absolute;
  right: 0.5rem;
  display: flex;
  align-items: center;
  gap: 0.5rem;
  width: auto;
  height: 24px;
  min-height: 0;
  padding: 0 0.5rem;
  border-radius: 5px;
  font-size: 13px;
  white-space: nowrap;
  translate: 0 -50%;
  cursor: pointer;
  animation: appear 0.25s;
}

.label.lit { background: color-mix(in oklab, var(--strand) 14%, var(--paper)); }
.label b { color: var(--strand-text); font-weight: 600; }
.opening { flex: 1; overflow: hidden; text-align: left; text-overflow: ellipsis; }
.outcome { color: var(--muted-foreground); font-size: 12px; }
.outcome.open { color: var(--unanswered-text); font-weight: 600; }

.answer {
  position: absolute;
  right: 3rem;
  margin: 11px 0 0;
  padding-left: 0.5rem;
  overflow: hidden;
  color: var(--muted-foreground);
  font-size: 12px;
  text-overflow: ellipsis;
  white-space: nowrap;
  pointer-events: none;
  animation: appear 0.25s;
}

.answer b { font-weight: 600; }

.size {
  min-width: 1.9em;
  padding: 0 0.3em;
  border-radius: 1em;
  background: color-mix(in oklab, var(--strand) 18%, var(--paper));
  font-size: 11px;
  line-height: 17px;
  text-align: center;
}

.day, .time { position: absolute; left: 0; padding-left: 1rem; font-size: 11px; pointer-events: none; }
.time { color: var(--muted-foreground); translate: 0 -50%; }
.day { font-weight: 600; translate: 0 -23px; }

@container strip (width < 720px) {
  .outcome, .answer, .label b { display: none; }
  .label { right: 0.25rem; align-items: start; height: auto; padding: 4px; line-height: 16px; translate: 0 -12px; }
  .roomy .opening { display: -webkit-box; white-space: normal; -webkit-box-orient: vertical; -webkit-line-clamp: 2; }
  .day, .time { padding-left: 0.5rem; }
}
