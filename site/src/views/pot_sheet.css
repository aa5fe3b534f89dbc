.pot-sheet { width: min(36rem, 100vw); max-width: 100vw; background: var(--paper); }
.contents { display: grid; grid-template-columns: minmax(0, 1fr); gap: 1.4rem; }
header { display: flex; align-items: center; gap: 1rem; }
header > button { align-self: start; }
hgroup { flex: 1; min-width: 0; overflow-wrap: anywhere; }
h2 { font-size: 1.7rem; }
.portrait { flex: none; width: 5rem; }

.dates {
  display: grid;
  grid-template-columns: repeat(3, 1fr);
  gap: 0.5rem;
  padding-block: 0.8rem;
  border-block: 1px solid var(--border);
  text-align: center;
}

.dates > div { display: block; }
dt, small { display: block; color: var(--muted-foreground); font-size: 0.8rem; font-weight: 400; }
dd { margin: 0; font-weight: 600; }
