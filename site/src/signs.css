/* The signs are placed from the middle of the ring. signs.stet knows how high a line is. */
.signs { position: fixed; left: 50%; top: 50%; line-height: 1.2; text-align: center; white-space: nowrap; pointer-events: none; }
.sign { position: absolute; overflow: hidden; border-radius: 0.35em; color: #f6e7c8; background: #04100f; }
svg { position: absolute; top: 0; left: 0; width: 1px; height: 1px; overflow: visible; stroke: #f6e7c8; stroke-width: 1; }
.way { color: #04100f; background: #d5dfe0; }
.taken { font-weight: 600; background: #ffc43d; }
