article { padding: 10px 14px; border-inline-start: 5px solid var(--highlight); background: var(--paper); overflow-wrap: anywhere }
h2 { margin: 0; font: 700 1.35rem/1.25 var(--font-heading) }
p { margin: 4px 0 0 }
article > button, article :global(form) { margin-top: 10px }
