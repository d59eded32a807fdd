header { padding-left: 0.75rem; border-left: 4px solid var(--strand); overflow-wrap: anywhere; }
header p { margin: 0.3rem 0 0; font-size: 12.5px; }

h2, header p {
  display: -webkit-box;
  overflow: hidden;
  -webkit-box-orient: vertical;
  -webkit-line-clamp: 4;
}

h2 { margin: 0; }
section p { margin: 0; }

.left-open {
  display: block;
  width: 100%;
  padding: 0.3rem 0.35rem;
  color: var(--unanswered-text);
  text-align: left;
  white-space: normal;
  overflow-wrap: anywhere;
}
