@import "stet/look";

/*
  The breakpoints. A media query can't use a variable, so each sheet spells out those that it
  needs, under these names. To change one, change it wherever its name is.

  Name       Up to            What it's for
  stacked    1150px 71.875em  The notebook no longer fits beside the pens, and goes below them.
  handheld    760px 47.5em    The prompt's buttons move to the bottom of the window.
  compact     620px 38.75em   The tables and the stud book leave things out, and close up.
  phone       560px 35em      The pens go in one column, and the page's margins shrink.
  cramped           19.9em    What's still side by side is stacked, or loses its padding.

  A query in both units switches at whichever is wider, so large text gets its room, and small text
  squeezes no drawing. One that only places or sizes drawings is in pixels alone, since those don't
  grow with the text. "Cramped" is in ems alone, and just under the 20em of a 320-pixel phone, so
  that only large text reaches it.
*/

@palette { color: #2b6f62; gray: warm }

:root {
  --font-heading: "Iowan Old Style", "Palatino Linotype", Palatino, Georgia, "Liberation Serif", serif;
  --radius: 10px;
  --ink: #3d2f22;
  --soft-ink: #6b5a46;
  --paper: #fffcf3;
  --shaded-paper: #f8f0da;
  --ground: #f6eed9;
  --rule: #e4d7b9;
  --calm: #1f7a6c;
  --restless: #b9431f;
  --tangle: #74519f;
  --yolk: #e9ac2f;

  /* Room for text is the larger of a size in pixels and the same in ems. */
  --page-width: max(1400px, 87.5rem);
  --room-for-buttons: max(72px, 4.5rem);
}

body { background: var(--ground); }
h1, h2, h3 { font-family: var(--font-heading); color: var(--ink); letter-spacing: 0; margin: 0; }
h2 { font-size: 1.35rem; }

.page { color: var(--ink); background: var(--ground); min-height: 100dvh; }
.page > main { max-width: var(--page-width); margin: 0 auto; padding: 12px 20px 48px; display: grid; gap: 14px; grid-template-columns: minmax(0, 1fr); }

/* Whatever takes the focus in the farm is scrolled clear of the prompt, which stays in view. */
html:has(.farm :focus) { scroll-padding-block: max(150px, 9.375rem) var(--room-for-buttons); }

/* Or a hen who's carried over the page's edge would give it further to scroll, and then further. */
.page:has(.carried) { overflow: clip; }

dialog { background: var(--paper); color: var(--ink); }

/* A long dialog starts with the focus on its heading, or it would open scrolled to its last button. */
dialog h2:focus { outline: none; }
dialog > button, dialog > h2 + p { margin-top: 14px; }

.sheet {
  background: var(--paper);
  border: 1px solid var(--rule);
  border-radius: 16px;
  padding: 14px 18px;
  box-shadow: 0 2px 0 #0000000a;
}

/* A pen's straw takes on the mood of its hens. */
.air-frantic { --straw: #eea583; }
.air-restless { --straw: #f4c596; }
.air-settled { --straw: #f1dda4; }
.air-calm { --straw: #d7e3b0; }
.air-blissful { --straw: #b4dcc2; }

/* The three verdicts, and hens who can't be told apart. */
.soothes { color: var(--calm); }
.steals { color: var(--restless); }
.unclear { color: var(--soft-ink); }
.tangled { color: var(--tangle); }

.note { margin: 0; color: var(--soft-ink); font-size: 0.85rem; line-height: 1.45; }

/* Phone. */
@media (max-width: 560px), (max-width: 35em) {
  .page > main { padding-inline: 10px; }
  .sheet { padding-inline: 12px; }
}

/* Cramped. */
@media (max-width: 19.9em) {
  .page dialog { padding-inline: 12px; }
}

@media (prefers-reduced-motion: reduce) {
  .page * { animation: none !important; transition: none !important; }
}
