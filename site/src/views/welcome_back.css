.welcome { gap: 0.8rem; overflow-wrap: anywhere; }
h2 { font-size: 1.5rem; }
hgroup p { font-size: 0.85rem; line-height: 1.35; }
fieldset { display: grid; gap: 0.1rem; }
legend { margin-bottom: 0.1rem; font-weight: 600; }
label { padding-block: 0.2rem; font-weight: 400; }
.reason { display: block; color: var(--muted-foreground); }
