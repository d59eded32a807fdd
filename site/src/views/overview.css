.overview { padding: 0.5rem 1rem 0; overflow: clip; border-bottom: 1px solid var(--hairline); }
.years { position: relative; height: 52px; cursor: ew-resize; touch-action: none; user-select: none; }

svg { position: absolute; inset: 12px 0 0; width: 100%; height: 40px; }
.activity { fill: var(--activity); opacity: 0.55; }

span {
  position: absolute;
  inset-block: 0;
  padding-left: 4px;
  border-left: 1px solid var(--hairline);
  color: var(--muted-foreground);
  font-size: 11px;
  line-height: 12px;
  white-space: nowrap;
}

.window {
  position: absolute;
  inset-block: -2px 0;
  margin-inline: -3px;
  border: 1.5px solid var(--foreground);
  border-radius: 3px;
  background: color-mix(in oklab, var(--foreground) 6%, transparent);
}

@media (height < 760px), (width < 760px) {
  .years { height: 34px; }
  svg { height: 22px; }
}

@media (height < 480px) { .overview { display: none; } }
