@import "stet/look";

@palette { color: #3b7248; gray: warm }

:root {
  --radius: 0.6rem;
  --font-size: 15px;
  --font-sans: "Avenir Next", "Segoe UI", Roboto, "Liberation Sans", sans-serif;
  --font-heading: "Iowan Old Style", "Palatino Linotype", Georgia, serif;
  --desk: light-dark(#faf6ec, #181916);
  --paper: light-dark(#fffdf8, #22231f);
  --wet: light-dark(#2c6fa3, #7db8e6);
  --damp: light-dark(#3b7a58, #84c7a0);
  --dry: light-dark(#9a4b12, #f0b072);
  --thirst-wash: light-dark(#fff1d6, #3f2f1a);
  --summer: light-dark(#d08a14, #e9b24f);
  --winter: light-dark(#5a7fbd, #8eaee6);
}

html, body { background: var(--desk); }

.page {
  display: grid;
  grid-template-columns: minmax(0, 1fr);
  gap: 1.1rem;
  max-width: 78rem;
  margin: auto;
  padding: 1.4rem clamp(0.7rem, 3vw, 2rem) 4rem;
}

h2, h3 { font-family: var(--font-heading); }
h2, p { margin: 0; }
h2 { font-size: 1.3rem; }
h3 { margin: 0; font-size: 1.2rem; }

[data-season="summer"] { --season: var(--summer); }
[data-season="winter"] { --season: var(--winter); }
[data-feel="wet"] { --feel: var(--wet); }
[data-feel="damp"] { --feel: var(--damp); }
[data-feel="dry"] { --feel: var(--dry); }

.panel {
  display: grid;
  grid-template-columns: minmax(0, 1fr);
  align-content: start;
  gap: 1rem;
  padding: 1.2rem;
  border-radius: 1rem;
  background: var(--paper);
  box-shadow: 0 0 0 1px #8882, 0 2px 8px #0000000a;
}

.thumbnail { display: block; flex: none; width: 2.7rem; }

/* This is a narrow column and then a wide one, which are stacked in a small window. */
.with-sidebar {
  display: grid;
  grid-template-columns: minmax(0, 1fr);
  align-items: start;
  gap: 1.1rem;
}

@media (min-width: 58rem) {
  .with-sidebar { grid-template-columns: 21.5rem minmax(0, 1fr); }
}

.thumbnail.tiny { width: 1.8rem; }
.field-pair { display: grid; grid-template-columns: repeat(2, minmax(0, 1fr)); gap: 0.7rem; }

.with-preview {
  display: grid;
  grid-template-columns: minmax(0, 1fr) 6.5rem;
  align-items: center;
  gap: 1.2rem;
}

.page :is(tr, th), .pot-sheet :is(tr, th) {
  --row-background: var(--paper);
  background-color: var(--paper);
}

.pot-link {
  display: flex;
  align-items: center;
  justify-content: start;
  gap: 0.6rem;
  overflow-wrap: anywhere;
  text-align: start;
}
