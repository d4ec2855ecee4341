.race { display: flex; flex-direction: column; }
svg { width: 100%; max-width: 700px; margin: auto; }
.note { display: flex; gap: 16px; }
.mine { color: var(--calm); }
.his { color: #5f6968; }
.season { fill: var(--shaded-paper); }
.grid { stroke: var(--rule); }
text { fill: var(--soft-ink); font-size: 13px; text-anchor: middle; }
.waiting { font: italic 19px var(--font-heading); }
.latest { fill: currentColor; font-size: 17px; font-weight: 700; }
polyline { fill: none; stroke: currentColor; stroke-width: 2.5; stroke-linejoin: round; }
circle { fill: currentColor; stroke: currentColor; stroke-width: 1.5; }
.his polyline { stroke-width: 1.5; }
.his circle { fill: var(--paper); }
.standard path { stroke: currentColor; stroke-dasharray: 2 4; }
.standard text { fill: currentColor; font-size: 11.5px; font-weight: 700; text-anchor: start; }
