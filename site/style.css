@import "stet/look";
@palette { color: #e9b45c; gray: cool }

:root { --font-heading: "Iowan Old Style", Palatino, "Palatino Linotype", Georgia, serif; }
html, body { height: 100%; overflow: hidden; background: #04100f; }

/* The panels float over the canvas, and only their controls catch the pointer. */
main { display: grid; height: 100%; padding: 1rem; gap: 0.6rem; grid-template: "title" auto "almanac" 1fr "controls" auto / 1fr; }
main > :is(header, aside, nav) { position: relative; pointer-events: none; }

/* A pool of shade keeps the words clear of the leaves. */
main > :is(header, aside, nav) { align-self: start; border-radius: 1rem; background: #020b0bb0; box-shadow: 0 0 2rem 1.8rem #020b0bb0; }
main > header { grid-area: title; display: block; z-index: 1; }
main > aside { grid-area: almanac; }
main > nav { grid-area: controls; align-self: end; }
h1 { margin: 0; font-size: 1.35rem; font-weight: 400; line-height: 1.1; color: #f6e7c8; }
header p { display: none; margin: 0.6rem 0 0; font-size: 0.85rem; color: #b4c8c0; }

/* layout.stet fits the ring to the window at this same ratio. */
@media (min-aspect-ratio: 3/2) {
  main {
    --side: clamp(11rem, 50vw - 48vh - 2rem, 17rem);
    padding: min(3.5vh, 1.75rem) 1.5rem;
    grid-template: "title . almanac" auto "controls . almanac" 1fr / var(--side) 1fr var(--side);
  }

  /* Notices keep to the room beside the hoards. */
  .toasts { max-width: max(11rem, 50vw - 48vh - 1rem); }
}

@media not (min-aspect-ratio: 3/2) {
  main > header:first-of-type { background: none; box-shadow: none; }
  main:has(.teaching) > header { visibility: hidden; }
}

/* Below the hoards, or in a short window, there's room for only the latest notice. */
@media (not (min-aspect-ratio: 3/2)) or (max-height: 520px) {
  .toast ~ .toast { display: none; }
}

@media (min-aspect-ratio: 3/2) and (min-height: 521px) {
  h1 { font-size: 2.1rem; }
  header p { display: block; }
}

canvas { position: fixed; inset: 0; width: 100%; height: 100%; touch-action: none; cursor: pointer; }
main > [role="alert"] { position: fixed; inset: 45% 1rem auto; text-align: center; }

.hint {
  position: fixed;
  width: max-content;
  max-width: 11rem;
  translate: -50% -50%;
  text-align: center;
  margin: 0;
  padding: 0.35rem 0.7rem;
  border-radius: 0.7rem;
  font-size: 0.85rem;
  background: #04100fd9;
  pointer-events: none;
}

/* The cursor shows that the canvas has the focus. */
canvas:focus-visible { outline: none; }

.cursor {
  position: fixed;
  width: 1rem;
  height: 1rem;
  translate: -50% -50%;
  border: 2px solid #fff;
  border-radius: 50%;
  box-shadow: 0 0 0 2px #04100f;
  pointer-events: none;
}
