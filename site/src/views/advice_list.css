header { display: flex; align-items: center; justify-content: space-between; gap: 0.5rem; margin-bottom: 0.4rem; }

ul { margin: 0; padding: 0; list-style: none; }
li { margin: 0; border-top: 1px solid var(--hairline); }

.advice {
  display: grid;
  grid-template-columns: minmax(0, 1fr);
  gap: 0.2rem;
  width: 100%;
  padding: 0.5rem 0.35rem;
  text-align: left;
  white-space: normal;
}

.advice:hover { background: var(--muted); }

.question, .answer {
  display: -webkit-box;
  overflow: hidden;
  font-size: 13px;
  line-height: 1.35;
  overflow-wrap: anywhere;
  -webkit-box-orient: vertical;
  -webkit-line-clamp: 4;
}

.question, b { font-weight: 600; }
small { color: var(--muted-foreground); font-size: 11.5px; }

.about { display: flex; align-items: center; justify-content: space-between; gap: 0.5rem; }
.about small { min-width: 0; overflow-wrap: anywhere; }
.badge { flex: none; }
