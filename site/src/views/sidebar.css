aside {
  display: flex;
  flex-direction: column;
  width: 23rem;
  min-height: 0;
  outline: none;
  border-inline-start: 1px solid var(--rule);
  background: var(--background);
}

header { position: relative; margin: 0 18px; padding: 20px 0 14px; border-bottom: 4px double var(--ink); text-align: center }
header p { margin: 0 }
h1 { margin: 2px 0 6px; font: 700 2.2rem/1.15 var(--font-heading); overflow-wrap: anywhere }

.overline { color: var(--odd); font-size: 0.75rem; font-weight: 700; letter-spacing: 0.22em; text-transform: uppercase }
.rename { position: absolute; top: 10px; right: -6px }
.census { color: var(--muted-foreground) }

.sections { flex: none; margin: 4px 18px 0 }
.leaf { flex: 1; min-height: 0; padding: 14px 18px; overflow-y: auto }
.cards { display: grid; grid-template-columns: minmax(0, 1fr); align-content: start; gap: 16px }
.cards > button { justify-self: start }

footer { display: flex; align-items: center; gap: 14px; padding: 12px 18px; border-top: 1px solid var(--rule) }
footer p { margin: 0 }
footer button { flex: none }

@media (max-width: 56rem) {
  aside { width: auto; border-top: 1px solid var(--rule); border-inline-start: none }
}

@media screen {
  .census.covered { display: none }
}

/* Only the title is printed, above the map. The index and the gazette are in back_matter.stet. */
@media print {
  aside { display: contents }
  header { order: -1 }
  .rename, .sections, .leaf, footer, header :global(form) { display: none }
}
