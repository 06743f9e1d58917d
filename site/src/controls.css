nav { display: grid; gap: 0.7rem; }
button, label { pointer-events: auto; }

.deeds { display: grid; gap: 0.35rem; }
.deed { justify-content: start; gap: 0.7rem; height: auto; padding: 0.45rem 0.7rem; text-align: start; line-height: 1.25; border-color: #ffffff1c; background: #ffffff0a; }
.deed:hover { background: #ffffff1c; }
.deed > :global(svg) { flex: none; width: 1.2rem; height: 1.2rem; color: #e9b45c; }
.deed small { display: block; font-weight: 400; color: #b4c8c0; }
label { font-size: 0.85rem; font-weight: 400; }
.row { --gap: 0.2rem; }

@media (max-height: 520px) {
  .deeds { grid-template-columns: 1fr 1fr; }
  .deed { gap: 0.3rem; padding-inline: 0.4rem; }
  .deed small { display: none; }
}

@media not (min-aspect-ratio: 3/2) {
  nav { gap: 0.5rem; display: flex; flex-wrap: wrap; justify-content: center; align-items: center; }
  .deeds { flex: 1 1 20rem; grid-template-columns: repeat(auto-fit, minmax(8rem, 1fr)); }
  .deed { gap: 0.5rem; padding-inline: 0.5rem; }
}
