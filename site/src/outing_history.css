.history { display: grid; gap: 0.9rem; margin-inline-start: 0.3rem; padding: 0; border-inline-start: 2px solid var(--border); list-style: none }
.history li { position: relative; margin: 0; padding-inline-start: 1.25rem; overflow-wrap: anywhere }
.history li::before { content: ""; position: absolute; inset-inline-start: -6px; top: 0.4rem; width: 10px; height: 10px; border-radius: 50%; background: var(--primary) }
.history small { color: var(--muted-foreground) }
.message { width: fit-content; margin-block: 0.25rem; padding: 0.5rem 0.85rem; border-radius: 2px var(--radius) var(--radius); background: var(--tint) }
.history p:first-child { margin: 0 }
