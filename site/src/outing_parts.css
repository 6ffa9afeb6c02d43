.group { --gap: 0.6rem }
.outing { display: grid; grid-template-columns: auto minmax(0, 1fr) auto; gap: 0.25rem 1rem; align-items: center; padding: 0.75rem 1rem; color: inherit; text-decoration: none }
.outing:hover { border-color: var(--primary) }
.words { display: grid; overflow-wrap: anywhere }

/* The day, as a leaf from a tear-off calendar. */
.leaf { display: grid; justify-items: center; width: 3.1rem; padding-block: 0.35rem; border-radius: 8px; color: var(--primary-text); background: var(--tint); line-height: 1.15 }
.leaf small { color: inherit; font-size: 0.7rem; letter-spacing: 0.05em; text-transform: uppercase }
.leaf b { font: 700 1.4rem / 1.15 var(--font-heading) }

@media (max-width: 34rem) {
  .outing { grid-template-columns: auto minmax(0, 1fr); justify-items: start }
  .leaf { grid-row: span 2 }
}
