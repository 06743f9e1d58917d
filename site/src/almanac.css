.almanac { display: grid; gap: 0.75rem; align-content: start; }

dl { display: flex; justify-content: space-between; gap: 0.5rem; margin: 0; }
dl > div { display: flex; flex-direction: column-reverse; }
dt { font-size: 0.7rem; font-weight: 400; white-space: nowrap; color: #b4c8c0; }
dd { margin: 0; font: 1.5rem/1.15 var(--font-heading); color: #f6e7c8; }

button { pointer-events: auto; border: 1px solid #e9b45c70; background: #1a1a10; }
button > :global(svg) { color: #e9b45c; }
button[aria-pressed="true"] { border-color: #e9b45c; background: #4a3812; }

/* In a lesson, the panel stays in the window, and keeps its shade off the hoards. */
.almanac.teaching { box-shadow: 0 0 0.4rem 0.2rem #020b0bb0; max-height: calc(100dvh - 2 * min(3.5vh, 1.75rem)); grid-template-rows: auto auto minmax(0, 1fr); }

ol { display: grid; gap: 0.7rem; margin: 0; padding: 0; list-style: none; }
li { margin: 0; padding-left: 0.6rem; border-left: 3px solid; font-size: 0.85rem; line-height: 1.35; animation: arrive 0.6s; }
li:nth-child(n + 5) { opacity: 0.6; }
strong { font-weight: 500; }
small { display: block; color: #b4c8c0; }

@keyframes arrive { from { opacity: 0; } }

@media (max-height: 520px) { li:nth-child(n + 5) { display: none; } }

@media not (min-aspect-ratio: 3/2) {
  .almanac { grid-template-columns: repeat(auto-fit, minmax(14rem, 1fr)); column-gap: 2rem; }
  li:nth-child(n + 2) { display: none; }
  button { position: fixed; top: 0.8rem; right: 0.6rem; padding-inline: 0.45rem; }

  /* A lesson has the space above the hoards, where the title was. */
  .almanac.teaching { position: fixed; inset: 0.25rem 0.4rem auto; height: min(var(--headroom) - 0.25rem, 17rem); gap: 0.15rem; grid-template: auto minmax(0, 1fr) / minmax(0, 1fr) auto; column-gap: 1rem; }
  .teaching dl { max-width: 20rem; padding-left: 0.5rem; }
  .teaching dt { font-size: 0.65rem; line-height: 1.1; }
  .teaching dd { font-size: 1rem; line-height: 1; }
  .teaching button { position: static; }
}

@media (max-width: 340px) { button > :global(svg) { display: none; } }
