.plots { display: grid; grid-template-columns: repeat(auto-fill, minmax(min(19rem, 100%), 1fr)); gap: 1.25rem }
.plot { position: relative; display: flex; flex-direction: column; gap: 0; padding: 0; overflow: hidden }
.plot:hover, .plot:focus-within { border-color: var(--primary) }
.past .plot { filter: grayscale(1) }
.words { display: flex; flex: 1; flex-direction: column; gap: 0.75rem; margin: 0; padding: 1rem }
.words p { font-size: 0.875rem }
hgroup, h3 { margin-top: 0 }
h3 { font-size: 1.2rem; overflow-wrap: anywhere }
h3 a { color: inherit; text-decoration: none }

/* The link covers its whole card. */
h3 a::after { content: ""; position: absolute; inset: 0; z-index: 1 }
.status { margin-top: auto }
