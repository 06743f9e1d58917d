h2 { font: 1.6rem var(--font-heading); color: #f6e7c8; outline: none; }
h3 { font: 1.2rem var(--font-heading); color: #f6e7c8; }

ul { display: grid; gap: 0.3rem; padding: 0; list-style: none; }
li { display: flex; gap: 0.8rem; align-items: center; margin: 0; }
li::before { content: ""; flex: none; width: 3rem; border-top: 2px solid; }
.search::before { border-top-width: 3px; color: #aef; box-shadow: 0 0 8px 2px #3cf; }
.sound::before { border-top-width: 1px; color: #c9a03c; }
.outdated::before { border-top-style: dashed; color: #cdd; }
.broken::before { border-top-style: dashed; color: #f76; }
