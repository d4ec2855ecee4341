.title { display: flex; align-items: center; gap: 14px; font-size: 2.4rem; }
h2 { font-size: 1.8rem; }
h3 { font-size: 1.1rem; }
ul { list-style: none; padding: 0; }
li { display: grid; grid-template-columns: 6.5rem 1fr; margin: 0; padding: 4px 0; border-top: 1px solid var(--rule); }
li b { grid-row: span 2; display: flex; align-items: center; gap: 5px; }
.average { display: flex; align-items: center; gap: 6px; font-size: 0.8rem; line-height: 1.25; color: var(--soft-ink); white-space: nowrap; }
.bar { height: 10px; border-radius: 0 5px 5px 0; background: #cfc6b2; }
.beside { color: var(--ink); }
.beside .bar { background: var(--yolk); }
.family { margin: 4px 0; }
.family + .note { margin-bottom: 14px; }

/* Cramped (see style.css). */
@media (max-width: 19.9em) {
  .title { font-size: 1.6rem; }
  li { grid-template-columns: 1fr; }
}
