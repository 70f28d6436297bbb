.portrait { display: block; flex: none; width: var(--portrait, 2.25em); stroke-linecap: round; stroke-linejoin: round }
.inked { stroke: var(--ink); stroke-width: 1.4 }
.line, .glasses { fill: none; stroke: var(--ink); stroke-width: 2 }
.glasses { stroke-width: 1.4 }
.mustache { fill: #5a4538 }
.eyes { stroke: var(--ink); stroke-width: 4.2 }
.cheeks { stroke: #e8604c55; stroke-width: 6 }
