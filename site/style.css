@import "stet/look";

@palette { color: #2f6b3f; gray: warm }

:root {
  --font-size: 15px;
  --font-heading: "Iowan Old Style", "Palatino Linotype", Charter, Georgia, serif;
  --radius: 10px;
  --background: light-dark(#fcfaf5, #151412);
  --tint: light-dark(#eaf1e4, #1e2b20);
}

h1 { font-size: 1.9rem; overflow-wrap: anywhere }
h2 { font-size: 1.2rem }
.brand { font-family: var(--font-heading) }
.me { display: flex; gap: 0.5rem; align-items: center; color: inherit; text-decoration: none }
.me span { max-width: 11rem; overflow: hidden; text-overflow: ellipsis; white-space: nowrap }

.person { display: flex; gap: 0.75rem; align-items: center; min-width: 0 }
.person > div { display: grid; min-width: 0; overflow-wrap: anywhere }
.person small { color: var(--muted-foreground) }

.sign-in { width: 100%; max-width: 24rem; margin-inline: auto }
.sign-in button { width: 100% }
.signed-out { visibility: hidden }
.sign-in-again { width: 26rem; border: 0; background: none; box-shadow: none }
.sign-in-again[open] { display: grid; gap: 1rem }
.sign-in-again > .row { order: -1 }
.sign-in-again::backdrop { background: var(--background) }
fieldset[name=code] { display: contents }

.prose { max-width: 65ch; white-space: pre-line; overflow-wrap: anywhere }
.field-row { display: grid; grid-template-columns: repeat(auto-fit, minmax(9rem, 1fr)); gap: 1rem }

/* A dialog that's opened from a table's cell would otherwise take on that cell's layout. */
dialog { text-align: start; white-space: normal }
dialog.roomy { width: 43rem }
.stats, .sided { padding-bottom: 1rem }

/* A main column, and a narrower one beside it. */
.sided { display: grid; grid-template-columns: minmax(0, 1fr) 21rem; gap: 2rem; align-items: start }
@media (max-width: 56rem) { .sided { grid-template-columns: minmax(0, 1fr) } }
