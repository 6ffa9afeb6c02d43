.partners { display: grid; gap: 0.75rem; padding: 0; list-style: none }
.partners > li { --gap: 0.7rem; margin: 0; padding: 1rem 1.25rem }
.top { display: flex; flex-wrap: wrap; gap: 0.6rem 1rem; align-items: center; justify-content: space-between }
h3 { margin: 0; font-size: 1.1rem }
.spare { color: var(--muted-foreground); font-size: 0.85rem }
