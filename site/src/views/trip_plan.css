.plan { gap: 1.8rem; }
h2 { font-size: 1.5rem; }

.sat {
  display: grid;
  grid-template-columns: 10rem minmax(0, 1fr);
  align-items: center;
  gap: 0 1rem;
}

.group {
  display: grid;
  grid-template-columns: repeat(auto-fill, minmax(9.5rem, 1fr));
  gap: 0.5rem;
}

small { color: var(--muted-foreground); }

.timeline {
  position: relative;
  height: 6px;
  margin: 0.9rem 0.5rem 0.6rem;
  border-radius: 3px;
  background: #d2a56f55;
}

.dry-stretch {
  position: absolute;
  inset-block: -2px;
  min-width: 3px;
  border-radius: 3px;
  background: repeating-linear-gradient(135deg, var(--dry) 0 3px, var(--thirst-wash) 3px 5px);
}

.wait { display: block; color: var(--dry); font-weight: 600; }

.drop {
  position: absolute;
  top: -4px;
  width: 14px;
  height: 14px;
  margin-left: -7px;
  border-radius: 0 50% 50%;
  background: var(--wet);
  rotate: 45deg;
}

.drop.own { border: 2px solid var(--wet); background: var(--paper); }

@media (max-width: 40rem) {
  .sat { grid-template-columns: minmax(0, 1fr); }
}
