article { display: grid; grid-template-columns: minmax(0, 1fr); gap: 14px }
p { margin: 0 }

.nameplate {
  margin: 0;
  padding: 18px 16px 16px;
  border: 3px solid var(--ink);
  border-radius: 10px;
  background: white;
  box-shadow: 0 0 0 4px white, 0 2px 6px 4px #3b332633;
  font: 700 1.45rem/1.2 var(--font-sans);
  letter-spacing: 0.06em;
  text-align: center;
  text-transform: uppercase;
  overflow-wrap: anywhere;
}
.nameplate small { display: block; color: var(--odd); font-size: 0.95rem; font-weight: 700 }

.reason { font: 1.15rem/1.35 var(--font-heading) }

.sides { display: grid; grid-template-columns: 1fr 1fr; gap: 18px }
.odd { --side: var(--odd) }
.even { --side: var(--even) }

h3 { margin: 0 0 8px; padding-bottom: 4px; border-bottom: 2px solid var(--side); color: var(--side) }
ul { display: flex; flex-wrap: wrap; gap: 6px 4px; margin: 0; padding: 0; list-style: none }

/* Each number is on a little front door. */
li {
  min-width: 1.75rem;
  margin: 0;
  padding: 5px 2px 23px;
  border: 1.5px solid var(--ink);
  border-radius: 3px 3px 0 0;
  background: radial-gradient(circle at 78% 66%, var(--highlight) 2px, transparent 2.6px), var(--side);
  color: white;
  font-size: 0.8rem;
  font-weight: 700;
  text-align: center;
}
