.tools { display: flex; gap: 2px }

button {
  display: flex;
  align-items: center;
  justify-content: center;
  gap: 6px;
  height: 38px;
  padding: 0 10px;
  border-radius: var(--radius);
  font-weight: 600;
}

button:hover { background: #3b332614 }
button[aria-pressed="true"] { background: var(--highlight); box-shadow: inset 0 0 0 1.5px var(--ink) }

.landmarks button { padding: 0 4px }
.landmarks svg { width: 30px; height: 30px }

.actions { margin-inline-start: auto }
.actions button:disabled { opacity: 0.35; background: none }

@media (max-width: 32rem) {
  .tools:first-child { width: 100% }
  .tools:first-child button { flex: 1; flex-direction: column; gap: 1px; height: 46px; padding: 0; font-size: 0.8rem }
  .landmarks, .actions { gap: 0 }
  .landmarks button, .actions button { width: 34px; min-width: 0; padding: 0 }
}
