.todays-list { gap: 0.7rem; }
header { display: flex; align-items: center; gap: 0.9rem; margin-bottom: 0.4rem; }
h2 { font-size: 1.5rem; }
hgroup p { font-size: 0.85rem; line-height: 1.35; }
ul { display: grid; gap: 0.4rem; margin: 0; padding: 0; list-style: none; }
li { margin: 0; overflow-wrap: anywhere; }

.due button {
  display: flex;
  align-items: center;
  gap: 0.6rem;
  width: 100%;
  padding: 0.3rem 0.7rem 0.45rem 0.5rem;
  border-radius: 0.7rem;
  background: var(--thirst-wash);
  text-align: start;
}

.due button:hover { box-shadow: 0 0 0 1px var(--dry); }
.about { display: grid; flex: 1; line-height: 1.3; }
.need { color: var(--dry); font-size: 0.78rem; font-weight: 600; white-space: nowrap; }
.all-done { display: flex; align-items: center; gap: 0.5rem; color: var(--damp); font-weight: 600; }

.later { display: grid; gap: 0.5rem; margin-top: 0.5rem; font-size: 0.9rem; }
.later h3 { font-size: 1.05rem; }
.later li { display: grid; grid-template-columns: 6rem 1fr; }

/* On a phone this would push the shelves off the screen, and their labels say much the same. */
@media (max-width: 40rem) {
  .later { display: none; }
}
