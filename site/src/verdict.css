.found { display: flex; flex-wrap: wrap; align-items: center; justify-content: space-between }
.nudges { display: flex }
.story { margin-top: -0.5rem }

.count { display: grid; grid-template-columns: 1fr 4.5rem; align-items: center; gap: 0.75rem; padding-block: 0.7rem; border-block: 1px solid var(--border) }
.count span { display: grid }
.count label { font-weight: 600 }
.count small { font-size: 0.85rem; font-weight: 400 }
.count small:not(.danger) { color: var(--muted-foreground) }
.count input { text-align: center }

.remedies { display: grid; gap: 0.5rem; margin: 0; padding: 0; list-style: none }

.remedy {
  display: flex;
  align-items: center;
  justify-content: space-between;
  gap: 0.75rem;
  margin: 0;
  padding: 0.75rem 0.9rem;
  border: 1px solid var(--border);
  border-radius: 12px;
  background: var(--card);
}

.remedy h3 { display: flex; align-items: center; gap: 0.5rem; font-size: 1.05rem }
.remedy button { flex: none }
.advised { border-color: var(--primary); box-shadow: 0 0 0 1px var(--primary) }
.ruled-out { border-style: dashed; background: none; color: var(--muted-foreground) }
.ruled-out button { border: 1px solid var(--foreground) }
.time { color: var(--muted-foreground); white-space: nowrap }
