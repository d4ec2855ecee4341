.hutches { display: grid; grid-template-columns: repeat(var(--hutches-across, 2), 1fr); gap: 8px; margin-top: 10px; }
svg { width: 100%; }
.floor { fill: var(--straw); stroke: #77807f; stroke-width: 4; transition: fill 0.9s; }
.wire { stroke: #77807f; opacity: 0.22; }
.tray { fill: #5f6968; }
text { fill: white; font-size: 14px; text-anchor: middle; }
.pen-eggs { font-weight: 700; }
.air { fill: var(--ink); font: italic 17px var(--font-heading); }

/* Phone, for drawings alone (see style.css). */
@media (max-width: 560px) {
  .hutches { grid-template-columns: 1fr; }
}
