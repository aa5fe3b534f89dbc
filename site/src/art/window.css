.outlook { flex: none; width: 5.5rem; }
.spring { --sky: #d6ecf5; --hill: #a5cf7c; --crown: #a9d486; --speck: #f6b3cb; }
.summer { --sky: #aadcf3; --hill: #86b85c; --crown: #4c9150; --speck: none; }
.autumn { --sky: #f3e0c3; --hill: #b9a862; --crown: #dd8a3c; --speck: #b8542b; }
.winter { --sky: #b9cadf; --hill: #f4f7fb; --crown: none; --speck: #fff; }
.sky { fill: var(--sky); }
.sun { fill: #fbdc7c; }
.hill { fill: var(--hill); }
.crown { fill: var(--crown); }
.speck { fill: var(--speck); }
.trunk { fill: none; stroke: #7a5a3c; stroke-width: 4; stroke-linecap: round; }
.frame { fill: none; stroke: #d2a56f; stroke-width: 5; }
.sill { fill: #b5834e; }
