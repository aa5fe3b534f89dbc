figure { margin: 0; }
figure > svg { width: 100%; }
text { fill: var(--muted-foreground); font-size: 9px; }
line { stroke: #8883; stroke-width: 0.7; }
.today { stroke: var(--muted-foreground); stroke-dasharray: 2 2; }
.band { fill: #d2a56f55; }
.mark { fill: var(--feel); }
circle.mark { stroke: var(--feel); }
.mark[data-feel="damp"] { fill: var(--paper); }

figcaption {
  display: flex;
  flex-wrap: wrap;
  justify-content: center;
  gap: 0.2rem 1rem;
  color: var(--muted-foreground);
  font-size: 0.8rem;
}

figcaption span { display: flex; align-items: center; gap: 0.3rem; }
figcaption svg { width: 0.8rem; }

@media (max-width: 40rem) {
  text { font-size: 11px; }
}
