.note { gap: 0.7rem; background: var(--thirst-wash); overflow-wrap: anywhere; }
ul { margin: 0; padding: 0; list-style: none; }
li { margin: 0; padding: 0.4rem 0; border-bottom: 1px dashed #8886; font-size: 0.9rem; }
button { background: var(--paper); }
.shared-name { display: grid; gap: 0.5rem; overflow-wrap: anywhere; }
.unplanned { overflow-wrap: anywhere; }
