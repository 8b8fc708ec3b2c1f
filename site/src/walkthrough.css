.context { display: flex; align-items: center; justify-content: space-between; gap: 0.5rem; font-size: 0.9rem }
.stepper { display: flex; align-items: center; gap: 0.75rem }
.stepper input { flex: 1; min-width: 0 }
.stepper button { min-width: 5rem; min-height: 2.6rem }

.step {
  display: grid;
  gap: 0.6rem;
  padding: 1rem 1.1rem;
  border: 1px solid var(--border);
  border-radius: 12px;
  background: var(--card);
}

.step > * { margin: 0 }
.step h2 { margin-top: -0.5rem }
.step button { justify-self: start }
.finished { border-color: #1f7f80; box-shadow: 0 0 0 1px #1f7f80 }
.notes { padding-inline-start: 1.2rem }
.pattern { padding: 0.6rem 0.8rem; border-radius: 8px; background: var(--muted); font-size: 1.2rem; font-weight: 600 }
.term { color: var(--muted-foreground); font-size: 0.9rem }
.term b { color: var(--foreground) }
.all-steps { padding-inline-start: 2rem }
.all-steps [aria-current] button { font-weight: 700 }
