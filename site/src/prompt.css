.prompt { display: flex; align-items: center; gap: 8px 24px; min-height: 92px; padding-block: 8px; position: sticky; top: 6px; z-index: 5; }
.words { flex: 1; min-width: 0; display: grid; gap: 2px; }
p { margin: 0; line-height: 1.4; font-size: 0.95rem; }
.buttons { display: flex; align-items: center; gap: 8px; }
.buttons button { min-height: 44px; padding-inline: 18px; font-size: 1rem; white-space: nowrap; }

.passing { display: flex; flex-wrap: wrap; align-items: center; gap: 4px 18px; }
.days { display: flex; flex-wrap: wrap; list-style: none; padding: 0; margin: 0; }
.days li { margin: 0; padding: 2px 9px; border-radius: 1em; color: var(--soft-ink); transition: background 0.3s; }
.days .today { background: var(--yolk); color: var(--ink); }
.ruffle { color: var(--restless); }
.stretch { color: var(--calm); }

/* Handheld (see style.css). */
@media (max-width: 760px), (max-width: 47.5em) {
  .prompt { position: static; flex-direction: column; align-items: stretch; }
  .words { min-height: 108px; align-content: start; }

  /* The pens are taller than a phone, so the buttons stay under the thumb. */
  .buttons { position: fixed; inset: auto 0 0; padding: 8px 10px; background: var(--paper); border-top: 1px solid var(--rule); }
  .buttons .primary { flex: auto; }
  .buttons .primary, .buttons .back { flex-shrink: 1; white-space: normal; }
  .buttons .back, .buttons .back + .primary { padding-inline: 10px; }
}
