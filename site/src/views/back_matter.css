@media screen {
  .back-matter { display: none }
}

.back-matter { padding: 0 18px }

h2 { margin: 18px 0 4px; border-bottom: 4px double var(--ink); font: 700 1.5rem var(--font-heading); break-after: avoid }

table { width: 100% }
th, td { padding: 3px 0 }
td:first-child { font: 700 1.05rem var(--font-heading) }
th:last-child, td:last-child { text-align: end }

section { display: grid; grid-template-columns: 5rem minmax(0, 1fr); padding: 5px 0; border-bottom: 1px solid var(--rule) }
h3 { margin: 2px 0 0; color: var(--odd); font: 700 0.75rem var(--font-sans); letter-spacing: 0.06em; text-transform: uppercase }
section p { grid-column: 2; margin: 0; font: 700 1.05rem/1.25 var(--font-heading) }
small { color: var(--muted-foreground); font: 0.85rem var(--font-sans) }

tr, section { break-inside: avoid }
