h3 { margin: 0; font: 600 1rem var(--font-sans); letter-spacing: 0; }
hgroup p { margin: 0.2rem 0 0; font-size: 12.5px; }

@media (width < 40rem) {
  .segmented { width: 100%; box-sizing: border-box; }
  .segmented button { flex: auto; min-width: 0; padding-inline: 0.3rem; font-size: 12px; }
}
