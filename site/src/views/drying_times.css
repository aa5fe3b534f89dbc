h2 { font-size: 1.5rem; }
.now, b { white-space: nowrap; }

.range {
  display: grid;
  grid-template-columns: 5.8rem 1fr;
  align-items: center;
  width: clamp(12.5rem, 25vw, 21rem);
  white-space: normal;
  text-align: start;
}

b { font-weight: 600; }
small { grid-column: 1 / -1; color: var(--muted-foreground); font-size: 0.78rem; }
.track { height: 9px; border-radius: 5px; background: #8882; }

.track span {
  display: block;
  min-width: 4px;
  height: 100%;
  border-radius: 5px;
  background: var(--season);
}

/* These columns sort by numbers, but read as text. */
.panel :global(:is(th, td)) { text-align: start; }
.panel :global(th button) { flex-direction: row; justify-content: start; }
