.masthead { position: relative; background: linear-gradient(#d5e9ea, #f1f3dc); }
.hills { position: absolute; inset: auto 0 0; width: 100%; height: 76px; }
.inner { position: relative; max-width: var(--page-width); margin: 0 auto; padding: 6px 20px 12px; display: flex; flex-wrap: wrap; align-items: center; justify-content: space-between; gap: 4px 20px; }
h1 { display: flex; align-items: center; gap: 10px; font-size: clamp(1.4rem, 2.5vw, 2rem); }
.buttons { display: flex; flex-wrap: wrap; justify-content: center; }

.calendar { display: flex; flex-wrap: wrap; justify-content: center; list-style: none; padding: 0; margin: 0; font-size: 0.78rem; white-space: nowrap; }
.calendar li { display: grid; justify-items: center; margin: 0; padding: 2px 9px 5px; border-radius: 10px; }
.calendar [aria-current="true"] { background: var(--paper); font-weight: 700; box-shadow: 0 1px 2px #0002; }
.pips { display: flex; gap: 3px; }
.pips i { width: 11px; height: 14px; border: 1px solid var(--soft-ink); border-radius: 50% / 60% 60% 40% 40%; }
.pips .done { background: var(--yolk); }

/* Handheld (see style.css). */
@media (max-width: 760px), (max-width: 47.5em) {
  .inner { justify-content: center; padding-inline: 0; }
}

/* Cramped (see style.css). */
@media (max-width: 19.9em) {
  h1 { padding-inline: 10px; }
}
