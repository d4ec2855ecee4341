.tree { width: 100%; }

/* At this width, a name is just over 11 pixels. */
.scroller .tree { min-width: 560px; }
.scroller { overflow-x: auto; }

.descent { fill: none; stroke: #cdb98e; stroke-width: 1.2; }
.dashed { fill: none; stroke: #27548f; stroke-width: 1.3; stroke-dasharray: 4 3; }
.brood { fill: #e3ebf5; }
text { text-anchor: middle; }
.name { font-size: 11.5px; fill: var(--soft-ink); }

.tyrant { fill: var(--restless); color: white; }
.bully { fill: #f0ab84; }
.mild { fill: #eee4c9; }
.gentle { fill: #9cd0b8; }
.saint { fill: var(--calm); color: white; }
.token circle { stroke: var(--ink); }
.trim { fill: var(--ink); }
.sign { fill: currentColor; font-size: 15px; font-weight: 700; letter-spacing: 1px; }

.legend { display: flex; flex-wrap: wrap; justify-content: center; gap: 4px 20px; list-style: none; padding: 0; margin: 0; font-size: 0.85rem; }
.legend li { display: flex; align-items: center; gap: 5px; margin: 0; }
.legend svg { flex: none; width: 28px; }
