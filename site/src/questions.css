.choices { display: grid; gap: 0.5rem }

.choice {
  display: flex;
  align-items: center;
  justify-content: start;
  gap: 0.75rem;
  padding: 0.6rem;
  border: 1px solid var(--border);
  border-radius: 12px;
  background: var(--card);
  text-align: start;
}

.choice:hover { border-color: var(--marker); box-shadow: 0 0 0 1px var(--marker) }
.words { display: grid; min-width: 0 }
.words b { font-weight: 600; line-height: 1.25 }

.letter {
  display: grid;
  flex: none;
  place-items: center;
  width: 1.9rem;
  height: 1.9rem;
  border-radius: 50%;
  background: var(--marker);
  color: #fff;
  font-weight: 700;
}

.trail { display: flex; flex-wrap: wrap; gap: 0.35rem }
.trail button { border-radius: 999px; color: var(--muted-foreground) }

.words small { color: var(--muted-foreground); font-size: 0.85rem; line-height: 1.25 }
.ball { width: 1.9rem; height: 1.9rem; border: 1px solid #0003; border-radius: 50%; background: var(--yarn) }
.tiled { grid-template-columns: repeat(auto-fill, minmax(11rem, 1fr)) }
.tiled .choice { gap: 0.6rem; padding: 0.35rem }
