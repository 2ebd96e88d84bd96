ol { margin: 0; padding: 0; list-style: none }

li {
  display: grid;
  grid-template-columns: 4.2rem minmax(0, 1fr);
  align-items: start;
  margin: 0;
  padding: 9px 0;
  border-bottom: 1px solid var(--rule);
}

.day { padding-top: 2px; color: var(--odd); font-size: 0.75rem; font-weight: 700; letter-spacing: 0.06em; text-transform: uppercase }
.headline { font: 700 1.05rem/1.25 var(--font-heading); text-align: start; overflow-wrap: anywhere }
button.headline:hover { text-decoration: underline }
small { display: block; margin-top: 2px; color: var(--muted-foreground) }
