.masthead { display: flex; flex-wrap: wrap; align-items: center; gap: 0.6rem 1.2rem; }
hgroup { flex: 1; }
h1 { color: var(--primary-text); font-size: 2.1rem; }
.screen { margin: 0; padding: 0; }

.example {
  display: flex;
  align-items: center;
  flex-wrap: wrap;
  justify-content: end;
  gap: 0.4rem;
  padding: 0.55rem 0.7rem 0.55rem 1.2rem;
  border-radius: 1rem;
  background: color-mix(in srgb, var(--damp) 14%, var(--desk));
  font-size: 0.9rem;
}

.example p { flex: 1 1 18rem; }

@media (max-width: 40rem) {
  h1 { font-size: 1.7rem; }
  hgroup p { font-size: 0.85rem; }
  .screens { order: 1; width: 100%; }
}
