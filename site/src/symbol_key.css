.key { display: grid; gap: 0.4rem; padding: 0; font-size: 0.9rem; list-style: none }
.key li { display: flex; align-items: center; gap: 0.75rem; margin: 0 }
.key svg { flex: none; width: 6.5rem }
