.headline { margin: 0 0 8px; font-weight: 600; line-height: 1.35; }
.soothes { color: var(--calm); }
.steals { color: var(--restless); }
.unclear { color: var(--soft-ink); }
