.finale { display: grid; grid-template-columns: minmax(0, 1fr); gap: 10px; justify-items: center; text-align: center; padding-block: 20px; }
h2 { font-size: 2.3rem; outline: none; }
p { margin: 0; max-width: 44rem; }
.entrants { display: grid; grid-template-columns: repeat(auto-fit, minmax(min(560px, 100%), 1fr)); gap: 16px 56px; width: 100%; max-width: 1200px; }
.entrant { min-width: 0; }
h3 { display: flex; align-items: center; justify-content: center; gap: 10px; min-height: 52px; font-size: 1.35rem; }
.ribbon { flex: none; width: 34px; }
button { min-height: 44px; padding-inline: 22px; white-space: normal; }
.judgment { display: flex; align-items: center; gap: 8px; font: italic 1.35rem var(--font-heading); }
.medal { flex: none; width: 36px; height: 36px; }
