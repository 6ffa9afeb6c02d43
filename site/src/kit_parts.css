.own-icon { flex: none; width: 1.15em; height: 1.15em; fill: none; stroke: currentColor; stroke-width: 1.8; stroke-linecap: round; stroke-linejoin: round }

.chips { display: flex; flex-wrap: wrap; gap: 0.35rem; padding: 0; list-style: none }
.chips li { position: relative; display: flex; gap: 0.35rem; align-items: center; margin: 0; padding: 0.15rem 0.6rem; border: 1px solid var(--border); border-radius: 1rem; color: var(--muted-foreground); font-size: 0.82rem; white-space: nowrap }
.chips .marked { border-color: transparent; color: var(--primary-text); background: var(--tint); font-weight: 600 }

.tiles { display: grid; grid-template-columns: repeat(auto-fill, minmax(min(11rem, 45%), 1fr)); gap: 0.5rem }
.tiles label { display: flex; gap: 0.5rem; align-items: center; width: auto; padding: 0.7rem; border: 1px solid var(--border); border-radius: var(--radius); cursor: pointer }
.tiles input { margin: 0 }
.tiles label:has(:checked) { border-color: var(--primary); background: var(--tint) }
