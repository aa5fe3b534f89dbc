.pad { display: grid; grid-template-columns: repeat(3, minmax(0, 1fr)); gap: 0.5rem; }

.feel {
  display: grid;
  grid-template-rows: auto 1fr auto auto;
  gap: 0.4rem;
  padding: 0.8rem 0.45rem 0.45rem;
  border-radius: 0.9rem;
  background: color-mix(in srgb, var(--feel) 13%, var(--paper));
  text-align: center;
}

strong {
  display: flex;
  justify-content: center;
  align-items: center;
  gap: 0.3rem;
  color: var(--feel);
  font-size: 1.15rem;
}

small { margin: -0.3rem 0 0.2rem; line-height: 1.25; }

.feel button {
  min-height: 2.75rem;
  padding-inline: 0;
  background: var(--paper);
  color: var(--feel);
  font-weight: 600;
}

.feel button:hover { box-shadow: 0 0 0 2px var(--feel); }
.feel .usual { background: var(--feel); color: var(--paper); }
.extras { justify-content: space-between; font-size: 0.85rem; }
