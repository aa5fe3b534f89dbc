.season {
  display: grid;
  align-content: start;
  padding: 0.7rem 0.9rem;
  border-radius: 0.9rem;
  background: color-mix(in srgb, var(--season) 14%, var(--paper));
  overflow-wrap: anywhere;
}

span { display: flex; align-items: center; gap: 0.35rem; font-size: 0.9rem; }
span :global(svg) { color: var(--season); }
strong { font-family: var(--font-heading); font-size: 1.5rem; }
small { line-height: 1.35; }
