.notebook :global(tr) { --row-background: var(--paper); }
.notebook :global(tbody tr:hover) { --row-background: var(--shaded-paper); }
.notebook :global(td), .notebook :global(th) { padding: 0 5px; background: var(--row-background); }

/* Influence sorts as a number, so the table would put its heading on the right, far from the bars. */
.notebook :global(tr > :nth-child(4)) { text-align: start; padding-inline: 10px 0; }
.notebook :global(th:nth-child(4) button) { flex-direction: row; }

.note { margin: 8px 0 0; }

.who { display: inline-flex; align-items: center; gap: 5px; font-weight: 600; vertical-align: middle; }
.who button { display: flex; align-items: center; gap: 5px; text-decoration: underline dotted #b5a37c; text-underline-offset: 3px; }
.who button:hover { color: var(--calm); }
.weekly { display: flex; gap: 2px; }
.weekly span { width: max(18px, 1.125rem); height: max(22px, 1.375rem); line-height: max(22px, 1.375rem); text-align: center; font-size: 0.78rem; border: 1px dashed var(--rule); border-radius: 50% 50% 50% 50% / 60% 60% 40% 40%; }
.weekly .laid { border: 1px solid #d5c194; background: #faefd2; }

.influence { display: flex; align-items: center; gap: 5px; font-size: 0.85rem; }
.unwatched { flex-wrap: wrap; gap: 0 8px; line-height: 1.15; }
.tangled { font-size: 0.75rem; line-height: 1.1; white-space: normal; }
.verdict { flex: none; width: 5.9em; text-align: start; }
.soothes .verdict, .steals .verdict { font-weight: 600; }
.interval { width: 92px; height: 18px; fill: currentColor; }
.axis { stroke: #d5c8a8; }
.doubt { stroke: currentColor; stroke-width: 9; opacity: 0.3; }

/* Wider than stacked (see style.css). A touch screen's text and checkboxes are larger, which would
   push Worth out of its column, so the bars are drawn shorter. */
@media (pointer: coarse) and (min-width: 1151px) {
  .notebook:has(input) .interval { width: 74px; }
}

/* Compact (see style.css). */
@media (max-width: 620px), (max-width: 38.75em) {
  .notebook { --row-height: 38px; }
  .notebook :global(tr > :nth-child(2)) { display: none; }
  .notebook :global(td), .notebook :global(th) { padding-inline: 2px; }
  .influence:has(.interval) { flex-direction: column-reverse; align-items: start; gap: 0; }
  .interval { width: 84px; height: 13px; }
}
