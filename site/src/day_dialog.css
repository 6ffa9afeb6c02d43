.waiting { height: 22rem }
.month-bar { display: flex; align-items: center; justify-content: space-between }
.month { display: grid; grid-template-columns: repeat(7, 1fr); gap: 0.25rem; text-align: center }
.month small { color: var(--muted-foreground) }
.day { display: grid; place-content: center; height: 2.6rem; border-radius: var(--radius) }
.day:enabled:hover { background: var(--muted) }
.day:disabled { opacity: 0.4 }
.taken { text-decoration: line-through }
.usual { color: var(--primary-text); background: var(--tint); box-shadow: inset 0 0 0 1px var(--primary); font-weight: 600 }
.day[aria-pressed=true]:enabled { color: var(--primary-foreground); background: var(--primary) }
