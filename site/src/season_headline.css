.headline { margin: 0 0 8px; font-weight: 600; line-height: 1.35; }
