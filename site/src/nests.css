.nests { align-self: start; outline: none; }
ul { display: grid; grid-template-columns: 1fr 1fr; gap: 8px 18px; list-style: none; padding: 0; margin: 0 0 10px; }
li { display: grid; justify-items: center; align-content: start; gap: 4px; margin: 0; text-align: center; }
li > svg { width: min(170px, 100%); }
li > :global(button) { width: min(max(200px, 12.5rem), 100%); min-height: 44px; white-space: normal; }
h3 { font-size: 1.1rem; }
li p { margin: 0; min-height: 1.3em; font-size: 0.9rem; line-height: 1.3; }
.refusal { color: var(--restless); }

.cockerel-row { display: flex; flex-wrap: wrap; align-items: center; gap: 0 8px; flex: 1; white-space: nowrap; }
.cockerel-row small { margin-left: auto; padding-left: 10px; color: var(--soft-ink); }
.barred b { font-weight: 400; color: var(--soft-ink); }
.barred :global(.portrait) { opacity: 0.45; }

/* Cramped (see style.css). */
@media (max-width: 19.9em) {
  ul { grid-template-columns: 1fr; }
  .cockerel-row small { width: 100%; padding: 0 0 0.5rem 2rem; line-height: 1; }
}
