.history { outline: none; }
.date { white-space: nowrap; }
.what { color: var(--feel, inherit); font-weight: 500; }
.untimed { display: block; }
