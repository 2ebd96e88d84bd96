.index { display: flex; flex-direction: column; gap: 10px; max-height: 100% }

.finding { display: grid; grid-template-columns: minmax(0, 1fr) auto; align-items: center; gap: 14px }
.entries { min-height: 0 }
.holders { flex: none }

.entry { display: inline; font: 700 1.1rem var(--font-heading); text-align: start; overflow-wrap: anywhere }
.entry:hover { text-decoration: underline }
.entry.former { font-weight: 400; font-style: italic }

small { display: block; color: var(--muted-foreground) }
