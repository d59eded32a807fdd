.strip {
  position: relative;
  flex: 1;
  min-height: 0;
  overflow: clip;
  container: strip / size;
  touch-action: none;
  user-select: none;
  cursor: grab;
  outline-offset: -2px;
}

.on-strand { cursor: pointer; }
.strip:active { cursor: grabbing; }
.at-band { cursor: zoom-in; }

svg { position: absolute; inset: 0; width: 100%; height: 100%; }
