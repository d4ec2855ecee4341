.stud-book { width: min(max(760px, 47.5rem), 100%); max-width: none; }
header { display: flex; align-items: center; justify-content: space-between; }
h2 { font-size: 1.8rem; }
h3 { margin: 16px 0 6px; font-size: 1.1rem; }
h4, p { margin: 0; }
ul { list-style: none; padding: 0; margin: 0; }
li { margin: 0; }
.note { margin-top: 8px; }

.pens, .matings { display: grid; grid-template-columns: repeat(4, 1fr); gap: 8px; font-size: 0.9rem; }
.matings { grid-template-columns: 1fr 1fr; }
.pens > div, .matings li { padding: 6px 10px; border-radius: 10px; background: var(--shaded-paper); }
.pens li, h4, .who { display: flex; align-items: center; gap: 5px; }
.pens span { margin-left: auto; white-space: nowrap; }

.hens :global(td), .hens :global(th) { padding: 2px 5px; background: var(--paper); }

/* As in the notebook, Influence is kept from going to the right like a number. */
.hens :global(tr > :nth-child(3)) { text-align: start; white-space: normal; padding-left: 14px; }
.hens :global(th:nth-child(3) button) { flex-direction: row; }

.nature { white-space: normal; font-weight: 600; }

/* Unlike the notebook's, this table leaves an unclear hen in the plain ink. */
.hens .unclear { color: inherit; }

/* Compact (see style.css). */
@media (max-width: 620px), (max-width: 38.75em) {
  .stud-book { padding-inline: 10px; }
  .seasons { flex-wrap: wrap; gap: 0 0.5rem; justify-content: space-between; }
  .seasons :global([role="tab"]) { font-size: 0.85rem; }
  .pens { grid-template-columns: 1fr 1fr; }
  .matings { grid-template-columns: 1fr; }
  .hens :global(td), .hens :global(th) { padding-inline: 2px; font-size: 0.8rem; line-height: 1.2; }
  .hens :global(tr > :nth-child(3)) { padding-left: 8px; }
  /* The fourth column is Real nature after the fair. Until then it's Worth, which is the last. */
  .hens :global(tr > :nth-child(4):not(:last-child)) { padding-left: 10px; }
  .hens :global(.portrait) { display: none; }
}

/* Cramped (see style.css). */
@media (max-width: 19.9em) {
  .seasons { justify-content: start; column-gap: 1rem; }
  .pens { grid-template-columns: 1fr; }
}
