.room {
  --wall: light-dark(#efe9da, #292a24);
  --wallpaper: repeating-linear-gradient(90deg, #8881 0 2px, transparent 2px 28px);
  --plant-height: 9.4rem;
  --row-height: calc(var(--plant-height) + 4.7rem);
  position: relative;
  border-radius: 1rem;
  background: var(--wallpaper), var(--wall);
  overflow: clip;
}

.room[data-climate="sunny"] {
  --wall: light-dark(#f9e9b9, #37301c);
  --beam: light-dark(#fff7, #ffe9a512);
  --wallpaper: linear-gradient(115deg, transparent 22%, var(--beam) 0 36%, transparent 0 39%, var(--beam) 0 53%, transparent 0);
}

.room[data-climate="heated"] { --wall: light-dark(#f3dccb, #382922); }
.room[data-climate="shady"] { --wall: light-dark(#dcdfe8, #242732); }

.room[data-climate="humid"] {
  --wall: light-dark(#d5e8e6, #1e302f);
  --grout: light-dark(#fff8, #ffffff0d);
  --wallpaper:
    repeating-linear-gradient(90deg, transparent 0 38px, var(--grout) 0 40px),
    repeating-linear-gradient(transparent 0 38px, var(--grout) 0 40px);
}

header { display: flex; align-items: center; gap: 0.2rem; padding: 0.7rem 0.8rem 0 1.2rem; }
h2 { margin: 0; font-size: 1.15rem; overflow-wrap: anywhere; }
.title { display: flex; flex: 1; flex-wrap: wrap; align-items: baseline; gap: 0 0.7rem; }
.add-room { width: 100%; min-height: 3rem; border: 1.5px dashed #8886; border-radius: 1rem; }
.climate { font-size: 0.85rem; opacity: 0.8; }

.bare {
  position: absolute;
  inset: 45% 0 auto;
  text-align: center;
  opacity: 0.8;
  pointer-events: none;
}

/* The planks are a background, so a new one appears under each row that the pots wrap onto. */
.shelf {
  display: grid;
  grid-template-columns: repeat(auto-fill, minmax(calc(var(--plant-height) * 0.9), 1fr));
  grid-auto-rows: var(--row-height);
  gap: 0;
  min-height: var(--row-height);
  margin: 0 0.8rem;
  padding: 0;
  background: linear-gradient(
    transparent var(--plant-height),
    light-dark(#d2a56f, #8b6840) 0 calc(var(--plant-height) + 4px),
    light-dark(#b5834e, #6b4d2d) 0 calc(var(--plant-height) + 14px),
    #0003 0,
    transparent calc(var(--plant-height) + 30px)
  ) 0 0 / 100% var(--row-height);
}

.shelf :global(.sortable-row) {
  position: relative;
  display: block;
  padding: 0;
  border: 0;
  background: none;
  box-shadow: none;
}

/* A pointer can drag the whole pot, so the handle only shows for the keyboard or a hover. */
.shelf :global(.sortable-handle) {
  position: absolute;
  top: 0.3rem;
  left: 0;
  z-index: 1;
  opacity: 0;
  pointer-events: none;
}

.shelf :global(.sortable-handle:focus-visible) { opacity: 1; }

@media (hover: hover) {
  .shelf :global(.sortable-handle) { pointer-events: auto; }
  .shelf :global(.sortable-row:hover .sortable-handle) { opacity: 1; }
}

.pot {
  display: flex;
  flex-direction: column;
  align-items: center;
  justify-content: start;
  gap: 0;
  width: 100%;
  padding: 0;
}

.pot:hover { background: none; }

.drawing {
  height: var(--plant-height);
  aspect-ratio: 13 / 15;
  transform-origin: bottom;
  transition: scale 0.2s;
}

.pot:hover .drawing { scale: 1.05; }

.tag {
  display: grid;
  grid-template-columns: minmax(0, 1fr);
  width: 92%;
  max-width: 8rem;
  margin-top: 8px;
  padding: 0.3rem 0.3rem 0.4rem;
  border-radius: 0.2rem 0.2rem 0.5rem 0.5rem;
  background: var(--paper);
  box-shadow: 0 1px 3px #0003;
  font-size: 0.85rem;
  line-height: 1.3;
  text-align: center;
}

.tag > * { overflow: hidden; text-overflow: ellipsis; white-space: nowrap; }
.tag small { color: var(--muted-foreground); font-size: 0.75rem; }
.pot:not([data-need="nothing"]) .tag { background: var(--thirst-wash); }
.pot:not([data-need="nothing"]) small { color: var(--dry); font-weight: 600; }
.gauge { height: 4px; margin: 0.25rem 0.3rem 0; border-radius: 2px; background: #8883; }
.gauge span { display: block; height: 100%; background: var(--wet); transition: width 1s; }

@media (max-width: 40rem) {
  .room { --plant-height: 7.2rem; }
  .shelf { margin: 0 0.4rem; }
  .tag small { font-size: 0.68rem; }
}
