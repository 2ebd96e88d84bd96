/* The zoom buttons are in the bottom corner. */
section {
  display: flex;
  flex-wrap: wrap;
  align-items: center;
  gap: 8px 16px;
  padding: 10px 9rem 10px 2rem;
  border-top: 1px solid var(--rule);
  background: var(--background);
}

p { flex: 1 1 14rem; margin: 0; font: italic 1.15rem/1.15 var(--font-heading); overflow-wrap: anywhere }
.answers { display: flex; gap: 8px }
.segmented button[aria-pressed="true"] { background: var(--highlight); color: var(--ink) }

.start circle, .start path { fill: var(--ink); stroke: var(--road); stroke-width: 2 }
.start text { fill: white; font: 700 15px var(--font-sans); text-anchor: middle; dominant-baseline: central }

@media (max-width: 32rem) {
  section { display: grid; grid-template-columns: minmax(0, 1fr); padding: 8px 0.75rem }
  .segmented { display: flex; width: auto }
  .segmented button { flex: 1; min-width: 0; height: auto; min-height: 2.5rem; padding: 0 6px; white-space: normal; line-height: 1.1 }
  p { font-size: 1rem }
}

@media print {
  .start * { display: none }
}
