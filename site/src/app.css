.farm { display: grid; grid-template-columns: minmax(0, 1fr) clamp(550px, 41%, 570px); gap: 14px; }
.full-width { grid-column: 1 / -1; }

.notices { position: fixed; inset: auto 1rem 1rem auto; z-index: 6; margin-left: 1rem; border: 2px solid var(--restless); }
.lost-save { display: flex; align-items: center; justify-content: space-between; gap: 12px; padding-block: 8px; border: 2px solid var(--restless); }
.lost-save p { margin: 0; }
.lost-save button { flex: none; }

@media (min-width: 1151px) {
  .full-width { --hutches-across: 4; }
}

@media (max-width: 1150px) {
  .farm { grid-template-columns: minmax(0, 1fr); }
}

/* Here the prompt's buttons are along the bottom of the window. */
@media (max-width: 760px) {
  .page > main { padding-bottom: 72px; }
  .page :global(.toasts) { --toasts-inset: auto 1rem 72px auto; }
  .notices { bottom: 72px; }
}
