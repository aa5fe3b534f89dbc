.masthead { display: flex; flex-wrap: wrap; align-items: center; gap: 0.6rem 1.2rem; }
hgroup { flex: 1; }
h1 { color: var(--primary-text); font-size: 2.1rem; }
