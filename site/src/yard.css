.yard { --across: 2; --down: 2; position: relative; display: grid; grid-template-columns: repeat(var(--across), 1fr); }

.pen-0 { --column: 0; --row: 0; }
.pen-1 { --column: 1; --row: 0; }
.pen-2 { --column: 0; --row: 1; }
.pen-3 { --column: 1; --row: 1; }
.perch-0 { --perch: 0; }
.perch-1 { --perch: 1; }
.perch-2 { --perch: 2; }

/* The percentages put each hen over her nest in pen_picture.stet. */
.hen {
  all: unset;
  position: absolute;
  left: calc((var(--column) * 100% + 4.4% + var(--perch) * 31.1%) / var(--across));
  top: calc((var(--row) * 100% + 25%) / var(--down));
  width: calc(29% / var(--across));
  container-type: inline-size;
  display: grid;
  justify-items: center;
  transition: left 0.55s ease-in-out, top 0.55s ease-in-out, translate 0.55s ease-in-out;
}

.hen > svg { width: 100%; height: auto; overflow: visible; }
.perch-2 > svg { scale: -1 1; }
.name-tag { display: flex; align-items: center; gap: 3cqw; background: #fffcf3e0; border-radius: 1em; padding: 0 8cqw; font-size: 12.5cqw; font-weight: 600; line-height: 19cqw; }

@media (max-width: 560px) {
  .yard { --across: 1; --down: 4; }
  .pen-1 { --column: 0; --row: 1; }
  .pen-2 { --row: 2; }
  .pen-3 { --column: 0; --row: 3; }
}
