.farm { display: grid; grid-template-columns: minmax(0, 1fr) max(clamp(550px, 41%, 570px), 34.375rem); gap: 14px; }
.full-width { grid-column: 1 / -1; }

.notices { position: fixed; inset: auto 1rem 1rem auto; z-index: 6; margin-left: 1rem; border: 2px solid var(--restless); }
.lost-save { display: flex; align-items: center; justify-content: space-between; gap: 12px; padding-block: 8px; border: 2px solid var(--restless); }
.lost-save p { margin: 0; }
.lost-save button { flex: none; }

/* Wider than stacked (see style.css). */
@media (min-width: 1151px) and (min-width: 71.9375em) {
  .full-width { --hutches-across: 4; }
}

/* Stacked (see style.css). */
@media (max-width: 1150px), (max-width: 71.875em) {
  .farm { grid-template-columns: minmax(0, 1fr); }
}

/* Handheld (see style.css). */
@media (max-width: 760px), (max-width: 47.5em) {
  .page > main { padding-bottom: var(--room-for-buttons); }
  .page :global(.toasts) { --toasts-inset: auto 1rem var(--room-for-buttons) auto; }
  .notices { bottom: var(--room-for-buttons); }
}
