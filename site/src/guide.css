.guide { display: grid; grid-template-columns: minmax(0, 1fr); gap: 0.5rem; font-size: 0.95rem }
.guide > * { margin: 0 }
pre { white-space: pre-wrap }
dl { display: block }
dt { color: var(--foreground); font-weight: 600 }
dd { margin: 0 0 0.5rem; color: var(--muted-foreground) }
