.about { padding: 0; overflow: hidden }
.about > .stack { --gap: 0.6rem; padding: 1.25rem }
.needs strong { font-weight: 500 }
