/* layout.stet leaves room for these beside or below the ring. */
nav { display: grid; gap: 0.7rem; }
button, label { pointer-events: auto; }

.deeds { display: grid; gap: 0.35rem; }
.deed { justify-content: start; gap: 0.7rem; height: auto; padding: 0.45rem 0.7rem; text-align: start; line-height: 1.25; border-color: #ffffff1c; background: #ffffff0a; }
.deed:hover { background: #ffffff1c; }
.deed > :global(svg) { flex: none; width: 1.2rem; height: 1.2rem; color: #e9b45c; }
.deed small { display: block; font-weight: 400; color: #b4c8c0; }
.choosing small { visibility: hidden; }
label { font-size: 0.85rem; font-weight: 400; }
.row { --gap: 0.2rem; }

@media (max-height: 520px) {
  .deeds { grid-template-columns: 1fr 1fr; }
  .deed { gap: 0.3rem; padding-inline: 0.4rem; }
  .deed small { display: none; }
}

@media not (min-aspect-ratio: 3/2) {
  nav { gap: 0.5rem; display: flex; flex-wrap: wrap; justify-content: center; align-items: center; }
  .deeds { flex: 1 1 33.5rem; grid-template-columns: repeat(auto-fit, minmax(8rem, 1fr)); }
  .deed { gap: 0.5rem; padding-inline: 0.5rem; }
}

/* Only a tall phone has room for two rows. */
@media (max-width: 35.5rem) and (max-aspect-ratio: 1499/1000) and ((min-aspect-ratio: 53/100) or (max-height: 650px)) {
  .deeds { grid-template-columns: repeat(4, 1fr); }
  .deed { justify-content: center; padding-inline: 0.2rem; text-align: center; white-space: normal; }
  .deed > :global(svg) { display: none; }
}

@media (max-width: 340px) { label { font-size: 0.7rem; } }
