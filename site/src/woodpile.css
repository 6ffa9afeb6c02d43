.woodpile { display: block; width: 100%; height: auto; background: var(--tint) }
.tree { fill: light-dark(#bdd2b6, #2d4631) }
.ground { fill: light-dark(#a3bd95, #35523a) }
.end { fill: var(--wood); stroke: var(--bark); stroke-width: 2 }
.ring { fill: none; stroke: var(--bark); stroke-width: 0.7; opacity: 0.55 }

.wood-beech, .wood-mixed { --wood: #ebc49b; --bark: #777067 }
.wood-oak, .wood-mixed .log:nth-of-type(3n) { --wood: #cfa065; --bark: #54402c }
.wood-ash { --wood: #efdfba; --bark: #837c64 }
.wood-birch { --wood: #faf0d8; --bark: #9b978e }
.wood-spruce, .wood-mixed .log:nth-of-type(4n) { --wood: #f3dc9f; --bark: #7d4f33 }
.wood-pine { --wood: #eeb877; --bark: #93502a }
