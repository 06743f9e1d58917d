.almanac { display: grid; gap: 0.75rem; align-content: start; }

dl { display: flex; justify-content: space-between; gap: 0.5rem; margin: 0; }
dl > div { display: flex; flex-direction: column-reverse; }
dt { font-size: 0.7rem; font-weight: 400; white-space: nowrap; color: #b4c8c0; }
dd { margin: 0; font: 1.5rem/1.15 var(--font-heading); color: #f6e7c8; }

ol { display: grid; gap: 0.7rem; margin: 0; padding: 0; list-style: none; }
li { margin: 0; padding-left: 0.6rem; border-left: 3px solid; font-size: 0.85rem; line-height: 1.35; animation: arrive 0.6s; }
li:nth-child(n + 5) { opacity: 0.6; }
strong { font-weight: 500; }
small { display: block; color: #b4c8c0; }

@keyframes arrive { from { opacity: 0; } }

@media (max-height: 520px) { li:nth-child(n + 5) { display: none; } }

@media not (min-aspect-ratio: 3/2) {
  .almanac { grid-template-columns: repeat(auto-fit, minmax(14rem, 1fr)); column-gap: 2rem; }
  li:nth-child(n + 2) { display: none; }
}
