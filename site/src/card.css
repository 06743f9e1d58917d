.lesson { display: grid; grid-template-rows: auto minmax(0, 1fr); gap: 0.6rem; padding: 0.5rem; border: 1px solid #ffffff1c; border-radius: 0.7rem; background: #04100fe6; font-size: 0.9rem; line-height: 1.3; pointer-events: auto; container-type: inline-size; }

.requests { display: grid; grid-template-columns: repeat(auto-fit, minmax(3.6rem, 1fr)); gap: 0.25rem; }
.requests button { padding-inline: 0.3rem; }
button[aria-disabled="true"] { opacity: 0.45; cursor: default; }
button[aria-pressed="true"] { border-color: #e9b45c; }

.words { display: grid; gap: 0.5rem; align-content: start; grid-template-columns: minmax(0, 1fr); overflow-y: auto; }
p { margin: 0; }
.headline { font-weight: 600; color: #f6e7c8; }
.remark, .last { color: #b4c8c0; }
.result strong { display: block; color: #ffd166; }

table { width: 100%; margin: 0; font-size: inherit; line-height: inherit; }
thead { position: absolute; clip-path: inset(50%); }
td { height: auto; padding: 0.3em 0.15rem; }
td span { display: inline-block; }
.taken { color: #ffd166; background: #ffd16622; }
em { font-size: 0.85em; color: #cdd; }
.ruin { color: #f98; }

@container (max-width: 14rem) {
  .requests { grid-template-columns: 1fr 1fr; }
  .words { font-size: 0.7rem; }
}

/* Above the ring, the buttons stand beside the words, in as many rows as there's room for. */
@media not (min-aspect-ratio: 3/2) {
  .lesson { grid-column: 1 / -1; grid-template: minmax(0, 1fr) / minmax(0, 1fr) auto; gap: 0.4rem; padding: 0.2rem 0.3rem 0.2rem 0.5rem; font-size: 0.8rem; line-height: 1.2; container-type: size; }
  .requests { order: 1; grid-template-columns: 4.2rem; gap: 0.2rem; }
  .requests button { height: auto; min-height: 0; }
  .words { gap: 0.15rem; }
  td { padding-block: 0.1em; }

  @container (max-height: 7.5rem) { .requests { grid-template-columns: 3.6rem 3.6rem; } }
  @container (max-width: 24rem) and (max-height: 7.5rem) { .words { font-size: 0.68rem; } }

  @container (min-width: 36rem) {
    .words { grid-template: auto auto 1fr / 1fr 1fr; column-gap: 1.5rem; }
    .words p { grid-column: 1; }
    .ways { grid-area: 1 / 2 / -1; }
  }
}
