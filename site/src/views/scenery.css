.wall { position: absolute; inset: 0; width: 100%; height: 100%; max-width: none; background: #bfdccb }
.grout { fill: none; stroke: #aacdb9; stroke-width: 2 }
.window { fill: #eaf6ee; stroke: #8fb8a3; stroke-width: 7 }
.town { fill: #cfe5da }
.panes { stroke: #8fb8a3; stroke-width: 3 }
.pipe { fill: none; stroke: #cf9466; stroke-width: 15 }
.glint { stroke: #ebbd93; stroke-width: 3 }
.dial { fill: var(--paper); stroke: #b0764a; stroke-width: 5 }
.needle { stroke: var(--no); stroke-width: 3; stroke-linecap: round; animation: wobble 2.3s ease-in-out infinite alternate }

/* The treads move by belt.css's --step, so they keep pace with what rides on them. */
.conveyor {
  display: flex;
  justify-content: space-between;
  height: 2.1em;
  padding: .5em .35em .25em 1em;
  border: 2px solid var(--ink);
  border-left: 0;
  border-radius: 0 1.05em 1.05em 0;
  background:
    linear-gradient(90deg, #2a1a14 70%, #7d6354 0) calc(var(--travel) * var(--step)) 0 / 1.4em .35em repeat-x,
    #4d382e;
}
.conveyor svg { height: 100%; width: auto; rotate: calc(var(--travel) * .6deg); fill: #d9a05f; stroke: var(--ink); stroke-width: 2 }

.manager { display: block; height: 100%; overflow: visible; stroke: var(--ink); stroke-width: 2; stroke-linejoin: round; stroke-linecap: round }
.manager text { fill: var(--ink); stroke: none; font: 800 12px var(--font-sans); letter-spacing: 2px; text-anchor: middle }
.dark { fill: #43271c }
.suit { fill: var(--wine) }
.white { fill: #fff }
.gold { fill: var(--gold) }
.skin { fill: #e5b08a }
.wood { fill: #c98b4e }
.rubber { fill: var(--no) }
.line { fill: none }
.pupils { stroke-width: 6 }
.sweat { fill: #a9dcf5; animation: drip 1s ease-in infinite }
.arm { transform-origin: 44px 134px }
.frantic .arm { animation: tremble .18s infinite alternate }

@keyframes wobble { from { rotate: -30deg } to { rotate: 55deg } }
@keyframes drip { to { translate: 4px 18px; opacity: 0 } }
@keyframes tremble { to { rotate: 5deg } }
