.situation { font-size: 1.1rem }
.deal { overflow-wrap: anywhere }
.report { display: flex; flex-flow: row wrap; gap: 0.5rem; align-items: end; max-width: none; padding: 1rem; border-radius: var(--radius); background: var(--tint) }
.report button { align-self: end }

.milestones { display: grid; grid-template-columns: repeat(4, 1fr); padding: 0 0 1rem; border-bottom: 1px solid var(--border); list-style: none }
.milestones li { position: relative; display: grid; gap: 0.3rem; place-items: start center; margin: 0; color: var(--muted-foreground); font-size: 0.85rem }
.milestones li + li::before { content: ""; position: absolute; inset-inline-end: 50%; top: 0.95rem; width: 100%; height: 2px; background: var(--border) }
.dot { z-index: 1; display: grid; place-items: center; width: 2rem; height: 2rem; border: 2px solid var(--border); border-radius: 50%; background: var(--card) }
.milestones .passed { color: var(--foreground); font-weight: 600 }
.milestones li.passed::before, .passed .dot { border-color: var(--primary); color: var(--primary-foreground); background: var(--primary) }
