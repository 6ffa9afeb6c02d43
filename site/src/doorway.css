.doorway { display: grid; grid-template-columns: 1fr 1fr; min-height: 100dvh }
.form { display: grid; align-content: center; padding: 2rem 1rem }

.welcome { display: flex; flex-direction: column; gap: 1.5rem; padding-top: 3rem; color: #f6f1e3; background: linear-gradient(#24452f, #3c6646) }
.welcome > :not(.treeline) { max-width: 30rem; margin-inline: clamp(1.25rem, 5vw, 4.5rem) }
.name { display: flex; gap: 0.5rem; align-items: center; margin-bottom: auto; font-weight: 600 }
.motto { margin-block: 0; font: 600 clamp(1.6rem, 3.6vw, 2.9rem) / 1.15 var(--font-heading) }
ol { display: grid; gap: 0.5rem; padding-inline-start: 1.25rem; font-size: 1.05rem }
li::marker { color: #e9c27f }

.treeline { width: 100%; height: auto; margin-top: auto }
.trees-0 { fill: #5b8563 }
.trees-1 { fill: #294e34 }
.trees-2 { fill: #193523 }

@media (max-width: 48rem) {
  .doorway { grid-template: auto 1fr / 1fr }
  .welcome { gap: 1rem; padding-top: 1.5rem }
  ol { font-size: 0.95rem }
}
