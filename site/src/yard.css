.yard { --across: 2; --down: 2; position: relative; align-self: start; display: grid; grid-template-columns: repeat(var(--across), 1fr); }

.pen-0 { --column: 0; --row: 0; }
.pen-1 { --column: 1; --row: 0; }
.pen-2 { --column: 0; --row: 1; }
.pen-3 { --column: 1; --row: 1; }
.perch-0 { --perch: 0; }
.perch-1 { --perch: 1; }
.perch-2 { --perch: 2; }

/* The percentages put each hen over her nest in pen_picture.stet. */
.hen {
  all: unset;
  position: absolute;
  left: calc((var(--column) * 100% + 4.4% + var(--perch) * 31.1%) / var(--across));
  top: calc((var(--row) * 100% + 25%) / var(--down));
  width: calc(29% / var(--across));
  translate: var(--across-by) var(--down-by);
  cursor: grab;
  user-select: none;
  border-radius: 16px;
  container-type: inline-size;
  display: grid;
  justify-items: center;
  transition: left 0.55s ease-in-out, top 0.55s ease-in-out, translate 0.55s ease-in-out;
}

.hen > svg { width: 100%; height: auto; overflow: visible; transition: translate 0.15s; }
.perch-2 > svg { scale: -1 1; }
.name-tag { display: flex; align-items: center; gap: 3cqw; background: #fffcf3e0; border-radius: 1em; padding: 0 8cqw; font-size: 12.5cqw; font-weight: 600; line-height: 19cqw; }

.hen > .pinned { position: absolute; top: 0; left: 4%; width: 30%; }
.hen.perch-2 > .pinned { left: auto; right: 4%; }
.link-badge { color: var(--tangle); width: 1em; height: 1em; stroke-width: 3; }

.hen[aria-disabled="true"] { cursor: default; }
.hen:focus-visible { outline: 3px solid var(--calm); }
.hen[aria-disabled="false"]:hover > svg { translate: 0 -3px; }
.hen[aria-pressed="true"] > svg, .carried > svg { filter: drop-shadow(0 0 3px white) drop-shadow(0 0 7px white); }
.hen[aria-pressed="true"] .name-tag { background: var(--ink); color: white; }
.hen[aria-pressed="true"], .target { background: #ffffff66; box-shadow: 0 0 0 2px white; }

/* She takes no pointer events, so that hen_drag.stet can find the hen who's under her. */
.carried { z-index: 3; transition: none; pointer-events: none; }

/* Phone, for drawings alone (see style.css). */
@media (max-width: 560px) {
  .yard { --across: 1; --down: 4; }
  .pen-1 { --column: 0; --row: 1; }
  .pen-2 { --row: 2; }
  .pen-3 { --column: 0; --row: 3; }
}
