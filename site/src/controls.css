/*
 * layout.stet leaves room for the controls beside the ring in a wide window, which is one of 3 by 2
 * or wider, and below the ring in a tall one. The first line here that fits gives the deeds' layout.
 *
 *   Wide, up to 520px high, or 560px on a touch screen   two by two, with no tips
 *   Wide                                                 a column
 *   Tall, over 44rem across                              one row
 *   Tall, a long phone, over 23.25rem across             two rows
 *   Tall, a long phone                                   two rows of tight buttons
 *   Tall                                                 one row of tight buttons
 *
 * A long phone is over 650px high, and less than 53/100 as wide as it's high.
 */

/* These rules alone make the column. */
nav { display: grid; gap: 0.7rem; }
button, label { pointer-events: auto; }
label { font-size: 0.85rem; font-weight: 400; }
.row { --gap: 0.2rem; }

.deeds { display: grid; gap: 0.35rem; }
.deed { justify-content: start; gap: 0.7rem; height: auto; padding: 0.45rem 0.7rem; text-align: start; line-height: 1.25; border-color: #ffffff1c; background: #ffffff0a; }
.deed:hover { background: #ffffff1c; }
.deed > :global(svg) { flex: none; width: 1.2rem; height: 1.2rem; color: #e9b45c; }
.deed small { display: block; font-weight: 400; color: #b4c8c0; }
.undo { grid-column: 1 / -1; }
.choosing small { visibility: hidden; }

/* A wide window. */
@media (min-aspect-ratio: 3/2) {
  /* Two by two, where the column wouldn't fit under the title. A touch screen's buttons are taller, so
     its column runs out of room sooner. */
  @media (max-height: 520px), (pointer: coarse) and (max-height: 560px) {
    .deeds { grid-template-columns: 1fr 1fr; }
    .deed { gap: 0.3rem; padding-inline: 0.4rem; }
    .deed small { display: none; }
  }
}

/* A tall window. There's no room for Bring back to have a row of its own, so it stands at the end. */
@media not (min-aspect-ratio: 3/2) {
  nav { display: flex; flex-wrap: wrap; justify-content: center; align-items: center; gap: 0.5rem; }
  .deeds { flex: 1 1 40rem; grid-template-columns: repeat(4, 1fr) min-content; }
  .deed { gap: 0.4rem; padding-inline: 0.4rem; }
  .undo { grid-column: -2; flex-direction: column; justify-content: center; gap: 0; padding-block: 0; text-align: center; }

  /* A short window has no tips, as when it's wide. */
  @media (max-height: 520px) { .deed small { display: none; } }

  /* A row of five whole buttons needs about 44rem. With less, they take two rows or become tight. */
  @media (max-width: 44rem) {
    /* Two rows need about 160px. A phone's hoards nearly fill its width, and leave that much below
       them only if it's a long one. */
    @media (not (min-aspect-ratio: 53/100)) and (height > 650px) {
      .deeds { grid-template-columns: 1fr 1fr min-content; }
      .undo { grid-row: 1 / 3; white-space: normal; }
    }

    /* Tight buttons wrap their words, and have no icons. A long phone has them only if it's too
       narrow for three whole buttons, which need about 23.25rem. */
    @media (min-aspect-ratio: 53/100), (max-height: 650px), (max-width: 23.25rem) {
      .deed { justify-content: center; padding-inline: 0.2rem; text-align: center; white-space: normal; }
      .deed > :global(svg) { display: none; }
      .deed small { font-size: 0.72rem; }
    }
  }
}

/* In any layout, a touch screen's buttons are larger than a mouse's, and up to 24rem they would push
   the switch onto a row of its own. So they shrink there, and at 340px the switch's words do too. */
@media (pointer: coarse) and (max-width: 24rem) {
  .deed { font-size: 0.875rem; }
  .row button { width: 1.75rem; min-width: 0; }
}

@media (max-width: 340px) { label { font-size: 0.7rem; } }
