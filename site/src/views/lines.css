/* strip/track.stet and strip/layout.stet rely on the heights and widths here. */
.lines { animation: appear 0.25s; }

.place { position: absolute; right: 0.5rem; height: 0; transform-origin: 0 0; }

h3 {
  position: absolute;
  inset: -44px 0 auto;
  display: flex;
  align-items: center;
  gap: 0.75rem;
  margin: 0;
  padding-left: 6px;
  font: 600 12px/24px var(--font-sans);
  letter-spacing: 0;
}

h3::after { content: ""; flex: 1; border-top: 1px solid var(--hairline); }

.line {
  position: relative;
  top: -14.5px;
  display: grid;
  grid-template-columns: 78px calc(var(--columns) * 7.9px) minmax(0, 1fr);
  gap: 0 10px;
  align-items: start;
  padding: 5px 26px 5px 4px;
  border-radius: 5px;
  line-height: 19px;
}

.line:where(:has(.tags)) { background: color-mix(in oklab, var(--strand) 6%, transparent); }
.line.lit { background: color-mix(in oklab, var(--strand) 11%, transparent); }
.line.parent { box-shadow: inset 0 0 0 1px var(--strand); }

time { position: absolute; top: 5px; left: -138px; color: var(--muted-foreground); font-size: 11px; }

b {
  overflow: hidden;
  color: var(--strand-text);
  font-size: 13px;
  font-weight: 600;
  text-align: right;
  text-overflow: ellipsis;
  white-space: nowrap;
}

.words {
  display: block;
  min-height: 19px;
  padding: 0;
  border: 0;
  background: none;
  font: 13px/19px var(--font-log);
  text-align: left;
  white-space: pre-wrap;
  overflow-wrap: anywhere;
  tab-size: 1;
  cursor: pointer;
}

.open .words { color: var(--unanswered-text); }

.link-chip {
  display: flex;
  align-items: center;
  justify-content: start;
  justify-self: end;
  gap: 4px;
  width: 152px;
  height: 19px;
  min-height: 0;
  padding: 0 5px;
  border-radius: 4px;
  color: var(--muted-foreground);
  font-size: 11.5px;
  white-space: nowrap;
}

.line:hover .link-chip { background: var(--background); box-shadow: 0 0 0 1px var(--border); }
.line .link-chip:hover { box-shadow: 0 0 0 1px var(--strand); color: var(--foreground); cursor: pointer; }
.link-chip :global(svg) { flex: none; width: 12px; height: 12px; }
.link-chip.corrected, .link-chip.quoted { color: var(--foreground); }
.whom { overflow: hidden; text-overflow: ellipsis; }
.after { margin-left: auto; font-variant-numeric: tabular-nums; }

.flag {
  position: absolute;
  top: 3px;
  right: 0;
  width: 24px;
  height: 24px;
  min-height: 0;
  padding: 6px;
  border-radius: 4px;
  color: var(--muted-foreground);
}

.flag :global(svg) { display: block; width: 12px; height: 12px; }
.flag:hover { box-shadow: inset 0 0 0 1px var(--strand); color: var(--foreground); cursor: pointer; }

/* These sit in the gap above the words, so that a mark changes no row's height. */
.tags { position: absolute; top: -4px; right: 0; left: 92px; display: flex; gap: 3px; pointer-events: none; }

.tags span {
  padding: 0 4px;
  overflow: hidden;
  border-radius: 3px 3px 3px 0;
  background: color-mix(in oklab, var(--strand) 22%, var(--paper));
  font-size: 10px;
  line-height: 12px;
  text-overflow: ellipsis;
  white-space: nowrap;
}

.tags .answers { background: var(--strand-text); color: var(--paper); }
.tags .thanked { background: var(--paper); box-shadow: inset 0 0 0 1px var(--strand); color: var(--strand-text); }

/* It has a name in it, which can be any length, so it's the first to be cut short. */
.tags .answered { flex-shrink: 1000; min-width: 1.5em; }

.stacked .line { display: flex; flex-wrap: wrap; column-gap: 6px; padding-right: 4px; }
.stacked .tags { left: 4px; }
.stacked .flag { position: static; order: 2; margin: -2.5px 0; }
.stacked b { max-width: 28%; }
.stacked time { position: static; order: 1; }
.stacked .link-chip { order: 2; flex: 1 1 0; justify-content: end; min-width: 0; overflow: hidden; }
.stacked .after { margin-left: 4px; }
.stacked .words { order: 3; flex: none; width: calc(var(--columns) * 7.9px); }
