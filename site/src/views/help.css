.help { width: 54rem; max-width: calc(100vw - 2rem) }
.parts { display: grid; grid-template-columns: repeat(auto-fit, minmax(min(18rem, 100%), 1fr)); gap: 0 2.5rem }

h2 { margin: 0; font: 700 1.7rem var(--font-heading) }
h3 { margin: 1rem 0 0.25rem; color: var(--odd); font: 700 1.25rem var(--font-heading) }
p { margin: 0 0 0.5rem }

.kinds { display: grid; grid-template-columns: auto 1fr; align-items: baseline; gap: 0.5rem 1rem }
.kinds dt { color: var(--ink); font: 700 1.05rem var(--font-heading) }
.kinds dd { margin: 0 }

.keys { display: grid; grid-template-columns: 1fr 1fr; gap: 0 1.5rem }
