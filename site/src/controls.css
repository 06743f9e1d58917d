/* layout.stet leaves room for these beside or below the ring. */
nav { display: grid; gap: 0.7rem; }
button, label { pointer-events: auto; }

.deeds { display: grid; gap: 0.35rem; }
.deed { justify-content: start; gap: 0.7rem; height: auto; padding: 0.45rem 0.7rem; text-align: start; line-height: 1.25; border-color: #ffffff1c; background: #ffffff0a; }
.deed:hover { background: #ffffff1c; }
.deed > :global(svg) { flex: none; width: 1.2rem; height: 1.2rem; color: #e9b45c; }
.deed small { display: block; font-weight: 400; color: #b4c8c0; }
.undo { grid-column: 1 / -1; }
.choosing small { visibility: hidden; }
label { font-size: 0.85rem; font-weight: 400; }
.row { --gap: 0.2rem; }

/* A touch screen's buttons are taller, so its column runs out of room sooner. */
@media (max-height: 520px), (pointer: coarse) and (min-aspect-ratio: 3/2) and (max-height: 560px) {
  .deeds { grid-template-columns: 1fr 1fr; }
  .deed { gap: 0.3rem; padding-inline: 0.4rem; }
  .deed small { display: none; }
}

/* Below the ring there's no room for another row, so Bring back stands at the end of the others. */
@media not (min-aspect-ratio: 3/2) {
  nav { gap: 0.5rem; display: flex; flex-wrap: wrap; justify-content: center; align-items: center; }
  .deeds { flex: 1 1 40rem; grid-template-columns: repeat(4, 1fr) min-content; }
  .deed { gap: 0.4rem; padding-inline: 0.4rem; }
  .undo { grid-column: -2; flex-direction: column; justify-content: center; gap: 0; padding-block: 0; text-align: center; }
}

/* Only a tall phone has room for two rows. */
@media (max-width: 44rem) and (not (min-aspect-ratio: 53/100)) and (height > 650px) {
  .deeds { grid-template-columns: 1fr 1fr min-content; }
  .undo { grid-row: 1 / 3; white-space: normal; }
}

/* Where the buttons are narrow, their words wrap and their icons go. */
@media (max-aspect-ratio: 1499/1000) and ((max-width: 23.25rem) or ((max-width: 44rem) and ((min-aspect-ratio: 53/100) or (max-height: 650px)))) {
  .deed { justify-content: center; padding-inline: 0.2rem; text-align: center; white-space: normal; }
  .deed > :global(svg) { display: none; }
  .deed small { font-size: 0.72rem; }
}

/* They're wider too, and on a narrow phone would push the switch onto a row of its own. */
@media (pointer: coarse) and (max-width: 24rem) {
  .deed { font-size: 0.875rem; }
  .row button { width: 1.75rem; min-width: 0; }
}

@media (max-width: 340px) { label { font-size: 0.7rem; } }
