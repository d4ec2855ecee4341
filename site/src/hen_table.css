.hen-table { margin-inline: -10px; padding-inline: 10px; border: 0; border-radius: 0; background: none; }
.hen-table :global(td), .hen-table :global(th) { height: var(--row-height, 31px); border-color: #efe6d0; }
.hen-table :global(th button) { margin: 0; padding-inline: 2px; gap: 2px; }
